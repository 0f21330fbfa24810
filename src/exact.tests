// A slow model of least squares. It solves the normal equations as a textbook does, in whole
// numbers that have 200 bits after the point, so its answers are as good as exact.
import big { Integer }
import ./sites { Row }
import ./survey { Height }

const point = 200

// The best height of each mark that's known, or that the rows lead to from one that is. Each is in
// hundredths of a millimetre.
pub fn heights(rows: [Row], known: Map<Text, Height>) -> Map<Text, F64> {
  marks = reached(rows, known.keys()).keys()
  one = Integer.from_int(1).shl(point)

  // Each mark has an equation, whose last number is its right-hand side.
  var equations = List<List<Integer>>()
  for at, mark in marks {
    var equation = List.filled(marks.size + 1, Integer.from_int(0))
    if known.get(mark) is some(height) {
      equation[at] = one
      equation[marks.size] = one.mul_int(height.units)
    } else {
      for row in rows {
        for (here, there, rise) in [(row.to, row.from, row.rise), (row.from, row.to, -row.rise)] {
          if here != mark { continue }
          other = marks.find(there) else panic("a neighbor is reached too")
          weight = divided(one, Integer.from_int(row.length.units))
          equation[at] = equation[at].add(weight)
          equation[other] = equation[other].sub(weight)
          equation[marks.size] = equation[marks.size].add(weight.mul_int(rise.units))
        }
      }
    }

    equations.push(equation)
  }

  for at in 0..marks.size {
    pivot = equations[at].map(number => divided(number.shl(point), equations[at][at]))
    for edit equation in equations {
      factor = copy equation[at]
      if factor.is_zero() { continue }
      for i in at..pivot.size {
        equation[i] = equation[i].sub(factor.mul(pivot[i]).shr(point))
      }
    }

    equations[at] = pivot
  }

  Map.of_pairs(List.filled_by(marks.size, at => {
    (marks[at], equations[at][marks.size].divide_to_float(one) else panic("a height is finite"))
  }))
}

fn divided(a: Integer, b: Integer) -> Integer { a.div_rounded(b, :half_even) else panic("b is 0") }

// These marks, and all that the rows lead to from them.
pub fn reached(rows: [Row], starts: [Text]) -> Set<Text> {
  var marks = Set.of(starts), count = 0
  while count < marks.size {
    count = marks.size
    for row in rows {
      if marks.has(row.from) != marks.has(row.to) { marks.extend([row.from, row.to]) }
    }
  }

  marks
}

// README.md promises heights to within a hundredth of a millimetre. Rounding takes half of that,
// and the arithmetic should take next to none.
pub fn is_close(height: Height, exact: F64) -> Bool { (F64(height.units) - exact).abs() < 0.501 }
