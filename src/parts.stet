// Numbers that are joined into parts. The graph library's UnionFind does the same, but doesn't
// claim which numbers end up together.

// Each part is a tree. A number's label is the root of its tree, and only proofs keep the labels.
pub type Parts { parents: List<Size>, pub readonly labels: ProofOnly<List<Size>> }
  claim @labels.size == @parents.size
  claim every n, parent in @parents {
    parent <= n and @labels[n] == (if parent == n { n } else { @labels[parent] })
  }

// Each number below `count` starts in a part of its own.
pub fn Parts.new(count: Size) -> Parts {
  claim result.labels.size == count
  claim every n, label in result.labels { label == n }

  parents = List.filled_by(count, n => Size(n))
  Parts { labels: proof_only(parents), parents }
}

// This edits the trees to halve the path that it follows.
fn Parts.label(edit self, number: Size) -> Size {
  proved require number < @labels.size
  claim @labels == old @labels
  claim result == @labels[number], result <= number, @labels[result] == result

  var at = number
  while @parents[at] != at {
    grandparent = @parents[@parents[at]]
    @parents[at] = grandparent
    at = grandparent
  }

  at
}

pub fn Parts.all_labels(self) -> List<Size> {
  claim result == @labels

  var found = List<Size>()
  for n, parent in @parents {
    found.push(if parent == n { n } else { found[parent] })
  }

  found
}

// Makes one part of the two. Returns false if they were one already.
pub fn Parts.join(edit self, a: Size, b: Size) -> Bool {
  proved require a < @labels.size and b < @labels.size
  claim result == ((old @labels)[a] != (old @labels)[b])
  claim @labels.size == old @labels.size
  claim every n, was in old @labels {
    (first, second) = ((old @labels)[a], (old @labels)[b])
    @labels[n] == if was == max(first, second) { min(first, second) } else { was }
  }

  first = @label(a)
  second = @label(b)
  (kept, dropped) = (min(first, second), max(first, second))
  @parents[dropped] = kept
  @labels = proof_only(@labels.map(label => if label == dropped { kept } else { label }))
  first != second
}

test "numbers share a label once they're joined, however indirectly" {
  var parts = Parts(5)
  expect parts.join(3, 4) and parts.join(2, 3) and parts.join(4, 0)
  expect not parts.join(2, 0) and not parts.join(1, 1)
  expect parts.all_labels() == [0, 1, 0, 0, 0]
}
