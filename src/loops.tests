import ./samples

// A triangle A-B-C with a spur to D, a second reading of A-B, and a run from D back to D.
fn site() -> Survey {
  samples.read_files("""
    from,to,rise,length
    A,B,1.000,100
    B,C,0.500,60
    A,C,1.497,50
    C,D,2.000,10
    B,A,-1.001,110
    D,D,0.002,30
    """)
}

fn walk(start: Size, links: [Size]) -> Loop? { Loop.walk(site(), Route { start, links }) }

fn sums(start: Size, links: [Size]) -> (Distance, Height)? {
  found = try walk(start, links)
  (found.length, found.misclosure)
}

test "a reading that's walked backward counts as a fall" {
  expect sums(0, [0, 1, 2]) == (210, 0.003)
  expect sums(0, [2, 1, 0]) == (210, -0.003)
}

test "two readings of one line make a loop, and so does one that returns to its mark" {
  expect sums(0, [0, 4]) == (210, -0.001)
  expect sums(3, [5]) == (30, 0.002)
}

test "a route that isn't a loop is refused" {
  expect walk(0, []) is none
  expect walk(0, [0, 1]) is none     // It stops at C.
  expect walk(3, [0, 1, 2]) is none  // It doesn't start at D.
  expect walk(0, [0, 3, 2]) is none  // It jumps from B to C.
  expect walk(2, [3, 3]) is none     // It goes out and back, which checks nothing.
  expect walk(0, [0, 6]) is none     // There's no such reading.
}
