import random
import ./exact
import ./sites { Row }
import ./survey { Distance }

test "a loop's misclosure is shared out by length" {
  misfits = [
    Misfit { from: 0, to: 1, off: 0, length: 100 },
    Misfit { from: 1, to: 2, off: 0.005, length: 150 },
    Misfit { from: 2, to: 0, off: 0, length: 250 },
  ]
  expect corrections(3, held: 0, misfits: misfits) == [0, -0.001, 0.0025]
}

test "a reading from a mark to itself moves nothing, and a mark with none stays put" {
  misfits = [
    Misfit { from: 1, to: 2, off: 0.002, length: 10 },
    Misfit { from: 1, to: 1, off: 0.5, length: 10 },
  ]
  expect corrections(3, held: 2, misfits: misfits) == [0, -0.002, 0]
}

test "corrections are as good as exact, with lengths from 1 mm to 1,000 km" (seed: u64) {
  var rng = random.new(seed), misfits = List<Misfit>()
  count = 2 + rng.below(20)

  // Each mark is first joined to an earlier one, so that they all lead to mark 0.
  for n in 1..count + rng.below(2 * count) {
    (from, to) = if n < count { (n, rng.below(n)) } else { (rng.below(count), rng.below(count)) }
    lengths = [1, 1_000_000_000, 1 + rng.below(1 << rng.below(30))]
    off = Height.units(rng.between(-10_000_000_000, 10_000_000_000) >> rng.below(34))
    misfits.push(Misfit { from, to, off, length: Distance.units(lengths[rng.below(3)]) })
  }

  rows = misfits.map(each => Row {
    from: "{each.from}",
    to: "{each.to}",
    rise: each.off,
    length: each.length,
  })

  best = exact.heights(rows, Map<Text, Height>.of_pairs([("0", 0)]))
  for mark, correction in corrections(count, held: 0, misfits: misfits) {
    expect exact.is_close(correction, best["{mark}"])
  }
}
