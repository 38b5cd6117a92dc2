// The press, and what a run on it costs.
import json { Json }
import ./ink { Ink }
import ./job { Dollars }

pub const paper_price = 15
pub const pass_price = 10
pub const wash_price = 18

// What a run uses.
pub data Bill is Json { sheets: Size, passes: Size, washes: Size }

pub fn Bill.paper_cost(self) -> Dollars { @sheets * paper_price }
pub fn Bill.pass_cost(self) -> Dollars { @passes * pass_price }
pub fn Bill.wash_cost(self) -> Dollars { @washes * wash_price }

pub fn Bill.total(self) -> Dollars {
  claim result == 15 * @sheets + 10 * @passes + 18 * @washes

  @paper_cost() + @pass_cost() + @wash_cost()
}

// The ink that's left on each drum. A new drum has none, and is washed to get the grease off.
pub type Press { pub readonly drums: List<Ink?> = [none] }
  claim 1 <= @drums.size <= 2

pub Press is Json

pub fn Press.new() -> Press { Press {} }

pub fn Press.is_twin(self) -> Bool { @drums.size == 2 }

pub fn Press.add_drum(edit self) {
  require not @is_twin()
  claim @drums == [old @drums[0], none]

  // The new drum never makes a run of one ink cost more.
  claim every ink: Ink { @bill([ink]) == (old self).bill([ink]) }
  claim keeps_up_with(@drums, old @drums)

  @drums.push(none)
}

// One ink's turn on the press. Passes and drums are counted from 0.
pub data Layer { ink: Ink, pass: Int, drum: Int, needs_wash: Bool }

// Each pass takes as many of the next inks as there are drums, and lays them in that order.
pub fn Press.layers(self, inks: [Ink]) -> List<Layer> {
  claim result.size == inks.size
  claim every at, layer in result {
    layer.ink == inks[at] and layer.pass == at / @drums.size and 0 <= layer.drum < @drums.size
  }

  // No drum prints two inks in a pass.
  claim every at in 1..result.size {
    result[at].pass != result[at - 1].pass or result[at].drum != result[at - 1].drum
  }

  // There's one wash for each change of a drum's ink.
  claim every at, layer in result {
    layer.needs_wash == (left_on(@drums, layer.drum, result[..at]) != layer.ink)
  }

  claim if @is_twin() and inks.all_distinct(ink => ink) {
    every at, layer in result {
      is_on_its_drum(layer, result[..at], inks.get(at + 1), @drums)
    }
  }

  var drums = copy @drums, layers = List<Layer>()
  for at, ink in inks {
    invariant layers.size == at and drums.size == @drums.size
    invariant every drum, held in drums { held == left_on(@drums, drum, layers) }

    drum = if at % drums.size == 0 {
      first_drum(drums, ink, inks.get(at + 1))
    } else {
      1 - layers[at - 1].drum
    }

    layers.push(Layer { ink, pass: at / drums.size, drum, needs_wash: drums[drum] != ink })
    drums[drum] = ink
  }

  layers
}

// The drum for a pass's first ink. Its partner in the pass, if it has one, gets the other.
fn first_drum(drums: [Ink?], ink: Ink, partner: Ink?) -> Int {
  if drums.find(ink) is some(drum) { return drum }
  if drums.size == 2 and partner is not none and drums[0] == partner { 1 } else { 0 }
}

// An ink that's on a twin press when its pass begins stays there, on A if it's on both, and needs
// no wash. Any other is washed onto A, unless the pass's other ink is first or is staying there.
spec fn is_on_its_drum(layer: Layer, earlier: [Layer], next: Ink?, drums: [Ink?]) -> Bool {
  is_first = earlier.size % 2 == 0
  before_pass = if is_first { earlier } else { earlier[..earlier.size - 1] }
  (a, b) = (left_on(drums, 0, before_pass), left_on(drums, 1, before_pass))
  is_a_taken = if is_first { a is not none and a == next } else { earlier.last()?.drum == 0 }
  if a == layer.ink { return layer.drum == 0 and not layer.needs_wash }
  if b == layer.ink { return layer.drum == 1 and not layer.needs_wash }
  layer.needs_wash and layer.drum == if is_a_taken { 1 } else { 0 }
}

pub fn Press.bill(self, inks: [Ink]) -> Bill {
  spec drums = @drums.size
  claim result.sheets == 1

  // There are enough passes to print every ink, and none to spare.
  claim (result.passes - 1) * drums < inks.size <= result.passes * drums

  // The washes are those of the layers, and with one drum they're just the changes of ink.
  claim result.washes == @layers(inks).count(layer => layer.needs_wash)
  claim if drums == 1 {
    result.washes == range_list(0, inks.size)
      .count(at => if at == 0 { @drums[0] != inks[0] } else { inks[at - 1] != inks[at] })
  }

  // However the inks are ordered, none of them is charged for twice.
  claim result.washes <= inks.size and result.passes <= inks.size

  layers = @layers(inks)
  Bill {
    sheets: 1,
    passes: inks.size.ceil_div(@drums.size),
    washes: layers.count(layer => layer.needs_wash),
  }
}

// What a drum holds after these layers. That's the last ink that it printed, or what it held if it
// was idle.
pub spec fn left_on(drums: [Ink?], drum: Int, layers: [Layer]) -> Ink? {
  top = layers.last() else return drums.get(drum) else none
  if top.drum == drum { top.ink } else { left_on(drums, drum, layers[..layers.size - 1]) }
}

pub fn Press.run(edit self, inks: [Ink]) {
  claim @drums.size == old @drums.size
  claim every drum, held in @drums { held == left_on(old @drums, drum, (old self).layers(inks)) }

  for layer in @layers(inks) { @drums[layer.drum] = layer.ink }
}

// Whether a twin press holds the ink, if any, that the old press would hold in its place.
spec fn keeps_up_with(twin: [Ink?], single: [Ink?]) -> Bool {
  twin.size == 2 and single.size == 1 and (single[0] is none or twin.has(single[0]))
}

// A new twin press keeps up with the old one, and still does after each run. So however many runs
// follow, it never charges more for any of them.
pub proof fn twin_press_is_never_dearer(twin: Press, single: Press, inks: [Ink]) {
  require keeps_up_with(twin.drums, single.drums) and inks.all_distinct(ink => ink)
  claim twin.bill(inks).total() <= single.bill(inks).total()
  claim keeps_up_with(
    [left_on(twin.drums, 0, twin.layers(inks)), left_on(twin.drums, 1, twin.layers(inks))],
    [left_on(single.drums, 0, single.layers(inks))],
  )

  // The old press can save only the first ink's wash, and the twin saves that one too.
  (ours, theirs) = (twin.layers(inks), single.layers(inks))
  prove every at, layer in ours { theirs[at].needs_wash or not layer.needs_wash }
}
