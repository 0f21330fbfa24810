import ./loops { Route }
import ./samples

expect allowance_for(1000, 12) == 0.012
expect allowance_for(250, 12) == 0.006
expect allowance_for(40, 12) == 0.0024
expect allowance_for(2000, 12) == 0.01697
expect allowance_for(1000, 0) == 0
expect allowance_for(1_000_000_000, 10_000) == 10_000

fn fails_with(misclosure: Height, tolerance: Tolerance) -> Bool {
  survey = samples.read_files("from,to,rise,length\nA,A,{misclosure},250")
  path = Loop.walk(survey, Route { start: 0, links: [0] }) else panic("that's a loop")
  Closure(1, path, tolerance).is_failed()
}

test "a loop that's exactly at its allowance passes, on either side of zero" {
  expect not fails_with(0.006, 12) and not fails_with(-0.006, 12)
  expect fails_with(0.00601, 12) and fails_with(-0.00601, 12)
}

test "with no tolerance, only a perfect loop passes" {
  expect not fails_with(0, 0) and fails_with(0.00001, 0)
}
