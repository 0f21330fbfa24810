// Least squares for a levelling network, by taking out one mark at a time.
//
// A mark's best height is the weighted mean of what its neighbors make it. So it can be replaced by
// a tie between each pair of them, and worked out once they have been. This is Gaussian
// elimination, but no weight is ever subtracted, so a line of 1 mm beside one of 1,000 km loses no
// precision.
import ./survey { Height, Length }

// A reading says that `to` should be raised by `off` more than `from` is.
pub data Misfit { from: Size, to: Size, off: Height, length: Length }

// How far to raise each mark, so that the sum of what's left of each misfit, squared and divided by
// its length, is least. Mark `held` stays put, and every misfit has to lead to it by way of others.
pub fn corrections(mark_count: Size, held: Size, misfits: [Misfit]) -> List<Height> {
  claim result.size == mark_count
  claim if misfits.all(misfit => misfit.off == 0) { result.all(correction => correction == 0) }

  if misfits.all(misfit => misfit.off == 0) { return List<Height>.filled(mark_count, 0) }

  var raised = List.filled(mark_count, 0.0)
  for _, star in reverse take_out_all(ties_of(mark_count, misfits), held) {
    raised[star.mark] =
      star.ties.sum(((other, tie)) => tie.weight * raised[other] - tie.pull) / star.weight
  }

  raised.map(units => Height.units(units.round().to_int() else panic("a mean is finite")))
}

// All that's known of how far a neighbor is above a mark. That's `pull / weight`, in Height's
// units.
data Tie { weight: F64 = 0.0, pull: F64 = 0.0 }

// One mark's ties, by neighbor.
type Ties = Map<Size, Tie>

// Ties between the same marks add up to their weighted mean.
fn add_tie(edit ties: Ties, other: Size, weight: F64, pull: F64) {
  edit tie = ties.get_or_insert(other, Tie {})
  tie.weight += weight
  tie.pull += pull
}

fn ties_of(mark_count: Size, misfits: [Misfit]) -> List<Ties> {
  var ties = List.filled(mark_count, Map<Size, Tie>())
  for misfit in misfits {
    if misfit.from == misfit.to { continue }
    weight = 1.0 / F64(misfit.length.units)
    pull = weight * F64(misfit.off.units)
    add_tie(edit ties[misfit.from], misfit.to, weight, pull)
    add_tie(edit ties[misfit.to], misfit.from, weight, -pull)
  }

  ties
}

// A mark as it was when it was taken out, with its ties' total weight.
data Star { mark: Size, ties: List<(Size, Tie)>, weight: F64 }

// The mark with the fewest neighbors goes next, since that adds the fewest ties.
fn take_out_all(take ties: List<Ties>, held: Size) -> List<Star> {
  var stars = List<Star>()
  var queue = Heap.of(List.filled_by(ties.size, mark => (ties[mark].size, Size(mark))), is_before)
  while queue.pop(is_before) is some((count, mark)) {
    // A mark is queued again whenever its ties change, so the count may be out of date.
    if mark == held or count == 0 or count != ties[mark].size { continue }

    star = take_out(edit ties, mark)
    for (other, _) in star.ties { queue.push((ties[other].size, other), is_before) }
    stars.push(star)
  }

  stars
}

fn is_before(a: (Size, Size), b: (Size, Size)) -> Bool { a < b }

fn take_out(edit ties: [Ties], mark: Size) -> Star {
  own = replace(edit ties[mark], Map()).map((other, tie) => (other, tie))
  weight = own.sum(((_, tie)) => tie.weight)
  for (from, back) in own {
    edit theirs = ties[from]
    theirs.swap_remove(mark)
    (share, pull) = (back.weight / weight, back.pull / weight)
    for (to, onward) in own {
      if to == from { continue }
      add_tie(edit theirs, to, share * onward.weight, share * onward.pull - pull * onward.weight)
    }
  }

  Star { mark, ties: own, weight }
}
