import random

test "three inks on a new press take a sheet, three passes and three washes" {
  bill = Press().bill([:yellow, :pink, :blue])
  expect bill == Bill { sheets: 1, passes: 3, washes: 3 }
  expect bill.total() == 99
}

test "the ink that was left on the drum saves a wash, but only if it goes first" {
  var press = Press()
  press.run([:yellow, :blue])
  expect press.bill([:blue, :pink]).washes == 1
  expect press.bill([:pink, :blue]).washes == 2
}

test "a twin press prints three inks in two passes, and an idle drum keeps its ink" {
  var press = Press()
  press.add_drum()
  expect press.bill([:yellow, :pink, :blue]) == Bill { sheets: 1, passes: 2, washes: 3 }
  press.run([:yellow, :pink, :blue])
  expect press.drums == [some(:blue), some(:pink)]
  expect press.bill([:blue, :pink]) == Bill { sheets: 1, passes: 1, washes: 0 }
}

test "the first drum keeps its ink when a second is added" {
  var press = Press()
  press.run([:yellow, :blue])
  press.add_drum()
  expect press.drums == [some(:blue), none]
  expect press.bill([:blue, :pink]) == Bill { sheets: 1, passes: 1, washes: 1 }
}

fn twin_holding(a: Ink, b: Ink) -> Press { Press { drums: [a, b] } }

// The run's price, its washes, each ink's drum, and what the drums then hold.
fn outcome(take press: Press, inks: [Ink]) -> (Int, Int, List<Int>, List<Ink?>) {
  bill = press.bill(inks)
  drums = press.layers(inks).map(layer => layer.drum)
  press.run(inks)
  (bill.total(), bill.washes, drums, press.drums)
}

test "an ink that's on either drum when its pass begins stays there, with no wash" {
  press = twin_holding(:yellow, :blue)
  expect outcome(press, [:blue]) == (25, 0, [1], [:yellow, :blue])
  expect outcome(press, [:blue, :yellow]) == (25, 0, [1, 0], [:yellow, :blue])
  expect outcome(press, [:blue, :pink]) == (43, 1, [1, 0], [:pink, :blue])
  expect outcome(press, [:pink, :yellow]) == (43, 1, [1, 0], [:yellow, :pink])
}

test "a later pass takes drum A first, and an ink that was washed off is washed on again" {
  press = twin_holding(:yellow, :blue)
  expect outcome(press, [:blue, :pink, :aqua]) == (71, 2, [1, 0, 0], [:aqua, :blue])
  expect outcome(press, [:pink, :aqua, :blue]) == (89, 3, [0, 1, 0], [:blue, :aqua])
}

test "an ink that's on both drums uses A" {
  press = twin_holding(:blue, :blue)
  expect outcome(press, [:blue]) == (25, 0, [0], [:blue, :blue])
  expect outcome(press, [:pink, :blue]) == (43, 1, [1, 0], [:blue, :pink])
}

// Works the press by hand, and keeps a tally.
fn tally(edit drums: List<Ink?>, inks: [Ink]) -> Bill {
  var bill = Bill { sheets: 1, passes: 0, washes: 0 }
  for load in inks.chunks(drums.size) {
    var free = List.filled_by(drums.size, drum => drum), others = List<Ink>()
    for ink in load {
      if drums.find(ink) is some(drum) and free.has(drum) {
        free.retain(other => other != drum)
      } else {
        others.push(ink)
      }
    }

    for at, ink in others {
      if drums[free[at]] != ink { bill.washes += 1 }
      drums[free[at]] = ink
    }

    bill.passes += 1
  }

  bill
}

test "run after run, the bill matches a printer's tally" (runs: List<List<Ink>>, is_twin: Bool) {
  var press = Press()
  if is_twin { press.add_drum() }
  var drums = copy press.drums
  for inks in runs {
    expect press.bill(inks) == tally(edit drums, inks)
    press.run(inks)
    expect press.drums == drums
  }
}

// There are only five inks here, so that one run often has an ink of the run before.
test "run after run, the twin press never charges more than the old one would" (
  seed: u32,
  bought_on: u8,
) {
  var rng = random.new(seed), press = Press(), old_press = Press()
  for day in 0..20 {
    if day == bought_on % 4 { press.add_drum() }
    inks = rng.sample(Ink.all[..5], rng.between(1, 5))
    expect press.bill(inks).total() <= old_press.bill(inks).total()
    press.run(inks)
    old_press.run(inks)
  }
}
