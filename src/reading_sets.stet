// A few of a survey's readings. Loops combine as these sets do: a reading that's in both cancels.

pub type ReadingSet { pub readonly readings: List<Size> }
  claim is_rising(@readings)

spec fn is_rising(readings: [Size]) -> Bool {
  every j in 0..readings.size {
    every i in 0..j { readings[i] < readings[j] }
  }
}

pub fn ReadingSet.of(readings: [Size]) -> ReadingSet {
  claim every n: Size { result.readings.has(n) == readings.has(n) }

  var rising = readings.sorted()
  rising.dedup()
  ReadingSet { readings: rising }
}

pub fn ReadingSet.has(self, reading: Size) -> Bool {
  claim result == @readings.has(reading)

  @readings.get(@readings.partition_point(each => each < reading)) == reading
}

pub fn ReadingSet.shares_odd_count(self, other: ReadingSet) -> Bool {
  @readings.count(reading => other.has(reading)) % 2 == 1
}

// Keeps the readings that are in just one of the two sets.
pub fn ReadingSet.toggle_all(edit self, other: ReadingSet) {
  claim every n: Size {
    @readings.has(n) == ((old @readings).has(n) != other.readings.has(n))
  }

  var merged = List<Size>(), next = 0
  for at, reading in other.readings {
    invariant is_merged(merged, @readings, next, other.readings, at)

    while next < @readings.size and @readings[next] < reading {
      invariant is_merged(merged, @readings, next, other.readings, at)

      merged.push(@readings[next])
      next += 1
    }

    if @readings.get(next) == reading { next += 1 } else { merged.push(reading) }
  }

  merged.extend(@readings[next..])
  @readings = merged
}

// The first `i` of `a` and the first `j` of `b` are merged, and are all below those that are left.
spec fn is_merged(merged: [Size], a: [Size], i: Int, b: [Size], j: Int) -> Bool {
  0 <= i <= a.size
    and 0 <= j <= b.size
    and is_rising(merged)
    and (every n: Size { merged.has(n) == (a[..i].has(n) != b[..j].has(n)) })
    and (i == 0 or j == b.size or a[i - 1] < b[j])
    and (j == 0 or i == a.size or b[j - 1] < a[i])
}

type Few = Int where 0 <= it < 10

test "sets act as plain lists do" (first: List<Few>, second: List<Few>) {
  var set = ReadingSet.of(first.map(n => Size(n)))
  other = ReadingSet.of(second.map(n => Size(n)))
  all = List.filled_by(10, n => n)
  shared_count = all.count(n => first.has(n) and second.has(n))
  expect set.shares_odd_count(other) == (shared_count % 2 == 1)

  set.toggle_all(other)
  expect set.readings == all.filter(n => first.has(n) != second.has(n))
  expect all.all(n => set.has(n) == set.readings.has(n))
}
