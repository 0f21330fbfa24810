// A slow model that finds a site's shortest loops by Horton's method.
import ./survey { Distance, Reading, Survey }

// The model keeps a set of readings as bits, which is room for a site of 128 marks.
type Bits = [u64; 8]

const no_readings: Bits = [0; 8]

fn only(reading: Int) -> Bits {
  var bits = no_readings
  bits[reading / 64] = u64(1) << (reading % 64)
  bits
}

fn combined(take a: Bits, b: Bits) -> Bits {
  for at, word in b { a[at] ^= word }
  a
}

data Way { readings: Bits, length: Distance }

// The lengths of a shortest full set of loops, in order. Every such set has the same ones.
//
// Horton showed that it's enough to try the loops that go out from some mark by a shortest way,
// along one reading, and back by a shortest way. Each is kept if shorter ones can't make it.
//
// Stepping between benchmarks costs nothing, so here they're all made one mark.
pub fn shortest_lengths(take survey: Survey) -> List<Distance> {
  known = survey.benchmarks.map(benchmark => benchmark.mark)
  survey.readings = survey.readings.map(reading => Reading {
    ..reading,
    from: if known.has(reading.from) { known[0] } else { reading.from },
    to: if known.has(reading.to) { known[0] } else { reading.to },
  })

  var candidates = Map<Bits, Distance>()
  for start in 0..survey.marks.size {
    ways = shortest_ways(survey, start)
    for n, reading in survey.readings {
      (some(out), some(back)) = (ways[reading.from], ways[reading.to]) else continue
      length = out.length + reading.length + back.length
      edit least =
        candidates.get_or_insert(combined(combined(only(n), out.readings), back.readings), length)
      least = min(least, length)
    }
  }

  var kept = List<Bits>(), lengths = List<Distance>()
  for candidate in candidates.entry_list().sorted_by(entry => entry.value) {
    if keep_if_new(edit kept, candidate.key) { lengths.push(candidate.value) }
  }

  lengths
}

// By Bellman and Ford's method, which shares nothing with the program's search.
fn shortest_ways(survey: Survey, start: Size) -> List<Way?> {
  var ways = List<Way?>.filled(survey.marks.size, none), is_settled = false
  ways[start] = Way { readings: no_readings, length: 0 }
  while not is_settled {
    is_settled = true
    for n, reading in survey.readings {
      for (from, to) in [(reading.from, reading.to), (reading.to, reading.from)] {
        way = ways[from] else continue
        length = way.length + reading.length
        if ways[to] is some(known) and known.length <= length { continue }
        ways[to] = Way { readings: combined(only(n), way.readings), length }
        is_settled = false
      }
    }
  }

  ways
}

// Returns false if the sets that were kept can make this one. Adding one of those makes a set
// smaller just when it clears that one's highest bit, which no later one has.
fn keep_if_new(edit kept: List<Bits>, take set: Bits) -> Bool {
  for earlier in kept {
    reduced = combined(set, earlier)
    if reduced[..] < set[..] { set = reduced }
  }

  if set == no_readings { return false }
  kept.push(set)
  true
}

// Whether none of these sets of readings can be made from the others.
pub fn are_independent(sets: [List<Size>]) -> Bool {
  var kept = List<Bits>()
  for readings in sets {
    var bits = no_readings
    for reading in readings { bits = combined(bits, only(reading)) }
    if not keep_if_new(edit kept, bits) { return false }
  }

  true
}
