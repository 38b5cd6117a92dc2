// The press, and what a run on it costs.
import json { Json }
import ./ink { Ink }
import ./job { Dollars }

pub const paper_price = 15
pub const pass_price = 10
pub const wash_price = 18

// What a run uses.
pub data Bill is Json { sheets: Size, passes: Size, washes: Size }

pub fn Bill.paper_cost(self) -> Dollars { @sheets * paper_price }
pub fn Bill.pass_cost(self) -> Dollars { @passes * pass_price }
pub fn Bill.wash_cost(self) -> Dollars { @washes * wash_price }

pub fn Bill.total(self) -> Dollars {
  claim result == 15 * @sheets + 10 * @passes + 18 * @washes

  @paper_cost() + @pass_cost() + @wash_cost()
}

// The ink that's left on each drum. A new drum has none, and is washed to get the grease off.
pub type Press { pub readonly drums: List<Ink?> = [none] }
  claim 1 <= @drums.size <= 2

pub Press is Json

pub fn Press.new() -> Press { Press {} }

pub fn Press.is_twin(self) -> Bool { @drums.size == 2 }

pub fn Press.add_drum(edit self) {
  require not @is_twin()
  claim @drums == [old @drums[0], none]

  // The new drum never makes a run of one ink cost more.
  claim every ink: Ink { @bill([ink]) == (old self).bill([ink]) }
  claim keeps_up_with(@drums, old @drums)

  @drums.push(none)
}

// One ink's turn on the press. Passes and drums are counted from 0.
pub data Layer { ink: Ink, pass: Int, drum: Int, needs_wash: Bool }

// The inks go onto the drums in turn, and the sheet goes through once the drums are full.
pub fn Press.layers(self, inks: [Ink]) -> List<Layer> {
  claim result.size == inks.size
  claim every at, layer in result {
    layer.ink == inks[at]
      and 0 <= layer.drum < @drums.size
      and layer.pass * @drums.size + layer.drum == at
  }

  List.filled_by(inks.size, at => Layer {
    ink: inks[at],
    pass: at / @drums.size,
    drum: at % @drums.size,
    needs_wash: @ink_before(inks, at) != inks[at],
  })
}

// What's on the drum when the ink at this position is due to go on it.
fn Press.ink_before(self, inks: [Ink], at: Int) -> Ink? {
  if at < @drums.size { @drums[at] } else { inks[at - @drums.size] }
}

pub fn Press.bill(self, inks: [Ink]) -> Bill {
  spec drums = @drums.size
  claim result.sheets == 1

  // There are enough passes to print every ink, and none to spare.
  claim (result.passes - 1) * drums < inks.size <= result.passes * drums

  // There's one wash for each time that a drum is given an ink that it doesn't hold.
  claim result.washes == range_list(0, inks.size)
    .count(at => if at < drums { @drums[at] != inks[at] } else { inks[at - drums] != inks[at] })

  // However the inks are ordered, none of them is charged for twice.
  claim result.washes <= inks.size and result.passes <= inks.size

  layers = @layers(inks)
  Bill {
    sheets: 1,
    passes: inks.size.ceil_div(@drums.size),
    washes: layers.count(layer => layer.needs_wash),
  }
}

// What a drum holds after these layers. That's the last ink that it printed, or what it held if it
// was idle.
pub spec fn left_on(drums: [Ink?], drum: Int, layers: [Layer]) -> Ink? {
  top = layers.last() else return drums.get(drum) else none
  if top.drum == drum { top.ink } else { left_on(drums, drum, layers[..layers.size - 1]) }
}

pub fn Press.run(edit self, inks: [Ink]) {
  claim @drums.size == old @drums.size
  claim every drum, held in @drums { held == left_on(old @drums, drum, (old self).layers(inks)) }

  for layer in @layers(inks) { @drums[layer.drum] = layer.ink }
}

// Whether a twin press holds the ink, if any, that the old press would hold in its place.
spec fn keeps_up_with(twin: [Ink?], single: [Ink?]) -> Bool {
  twin.size == 2 and single.size == 1 and (single[0] is none or twin.has(single[0]))
}

// A new twin press keeps up with the old one, and still does after each run. So however many runs
// follow, it never charges more for any of them.
pub proof fn twin_press_is_never_dearer(twin: Press, single: Press, inks: [Ink]) {
  require keeps_up_with(twin.drums, single.drums) and inks.all_distinct(ink => ink)
  claim twin.bill(inks).total() <= single.bill(inks).total()
  claim keeps_up_with(
    [left_on(twin.drums, 0, twin.layers(inks)), left_on(twin.drums, 1, twin.layers(inks))],
    [left_on(single.drums, 0, single.layers(inks))],
  )
}
