// A few of a survey's readings. Loops combine as these sets do: a reading that's in both cancels.

pub type ReadingSet { pub readonly readings: List<Size> }  // in rising order

pub fn ReadingSet.of(readings: [Size]) -> ReadingSet {
  var rising = readings.sorted()
  rising.dedup()
  ReadingSet { readings: rising }
}

pub fn ReadingSet.has(self, reading: Size) -> Bool {
  @readings.get(@readings.partition_point(each => each < reading)) == reading
}

pub fn ReadingSet.shares_odd_count(self, other: ReadingSet) -> Bool {
  @readings.count(reading => other.has(reading)) % 2 == 1
}

// Keeps the readings that are in just one of the two sets.
pub fn ReadingSet.toggle_all(edit self, other: ReadingSet) {
  var merged = List<Size>(), next = 0
  for reading in other.readings {
    while next < @readings.size and @readings[next] < reading {
      merged.push(@readings[next])
      next += 1
    }

    if @readings.get(next) == reading { next += 1 } else { merged.push(reading) }
  }

  merged.extend(@readings[next..])
  @readings = merged
}

type Few = Int where 0 <= it < 10

test "sets act as plain lists do" (first: List<Few>, second: List<Few>) {
  var set = ReadingSet.of(first.map(n => Size(n)))
  other = ReadingSet.of(second.map(n => Size(n)))
  all = List.filled_by(10, n => n)
  shared_count = all.count(n => first.has(n) and second.has(n))
  expect set.shares_odd_count(other) == (shared_count % 2 == 1)

  set.toggle_all(other)
  expect set.readings == all.filter(n => first.has(n) != second.has(n))
  expect all.all(n => set.has(n) == set.readings.has(n))
}
