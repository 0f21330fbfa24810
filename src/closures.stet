// Decides whether a loop comes back close enough to zero.
import ./loops { Loop }
import ./survey { Distance, Height }

// This has the same units as a Height: hundredths of a millimetre.
pub type Millimetres = Decimal(2)

// What a loop of 1 km is allowed. Honest errors grow with the square root of the distance.
pub type Tolerance = Millimetres where 0 <= it <= 10_000, "must be from 0 to 10000 mm"

const millimetres_per_km = 1_000_000

// Both sides are squared, so that there's no rounding.
spec fn is_within(misclosure: Int, length: Distance, tolerance: Tolerance) -> Bool {
  misclosure * misclosure * 1_000_000 <= tolerance.units * tolerance.units * length.units
}

pub spec fn any_misses(set: [Loop], tolerance: Tolerance) -> Bool {
  any found in set {
    not is_within(found.misclosure.units, found.length, tolerance)
  }
}

// Rounds down, which changes no verdict, since a misclosure is a whole number of the same units.
fn allowance_for(length: Distance, tolerance: Tolerance) -> Height {
  require length >= 0
  claim result >= 0
  claim is_within(result.units, length, tolerance),
    not is_within(result.units + 1, length, tolerance)

  // The square may not fit in an Int, so this can't use `isqrt`, and finds the root by bisection.
  squared = i128(tolerance.units) * tolerance.units * length.units / millimetres_per_km
  var low = 0, high = 1 << 42
  while high - low > 1 {
    // The root is always at least `low`, and below `high`.
    invariant 0 <= low < high <= 1 << 42, low * low <= squared < high * high

    middle = (low + high) / 2
    if i128(middle) * middle <= squared { low = middle } else { high = middle }
  }

  Height.units(low)
}

// A loop, its number in the report, and how far it may miss zero either way.
pub data Closure { number: Size, path: read Loop, allowance: Height } where allowance >= 0

pub fn Closure.new(number: Size, path: Loop, tolerance: Tolerance) -> Closure {
  claim result.is_failed() == not is_within(path.misclosure.units, path.length, tolerance)

  Closure { number, path, allowance: allowance_for(path.length, tolerance) }
}

pub fn Closure.is_failed(self) -> Bool { not -@allowance <= @path.misclosure <= @allowance }

// Each loop is numbered in turn, and its allowance is the most that it may miss by.
pub spec fn is_judged(judged: [Closure], set: [Loop], tolerance: Tolerance) -> Bool {
  judged.size == set.size and every at, closure in judged {
    closure.path == set[at]
      and closure.number == at + 1
      and is_within(closure.allowance.units, set[at].length, tolerance)
      and not is_within(closure.allowance.units + 1, set[at].length, tolerance)
  }
}

pub fn judge(set: [Loop], tolerance: Tolerance) -> List<Closure> {
  claim is_judged(result, set, tolerance)
  claim every closure in result {
    closure.is_failed()
      == not is_within(closure.path.misclosure.units, closure.path.length, tolerance)
  }

  List.filled_by(set.size, at => Closure(at + 1, set[at], tolerance))
}
