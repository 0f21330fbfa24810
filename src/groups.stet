// Loops that share links form a group. Here a loop is just its position in a list, and
// `crossings` has the loops through each link.
import ./parts { Parts }

// No loop among these shares a link with one that isn't.
pub spec fn stands_apart(crossings: [List<Size>], some_loops: [Size]) -> Bool {
  every through in crossings {
    every a in through {
      every b in through { some_loops.has(a) == some_loops.has(b) }
    }
  }
}

pub spec fn are_below(crossings: [List<Size>], loop_count: Int) -> Bool {
  every through in crossings {
    every at in through { at < loop_count }
  }
}

// For each link, whether it lies on every loop of some group.
pub fn covering_links(loop_count: Size, crossings: [List<Size>]) -> List<Bool> {
  proved require are_below(crossings, loop_count)
  claim result.size == crossings.size
  claim every link, through in crossings {
    result[link] == (not through.is_empty() and stands_apart(crossings, through))
  }

  labels = label_groups(loop_count, crossings)
  members = members_by_label(labels)
  var is_covering = List<Bool>()
  for link, through in crossings {
    invariant every done in 0..link {
      is_covering[done]
        == (not crossings[done].is_empty() and stands_apart(crossings, crossings[done]))
    }

    is_covering.push(
      through.first() is some(first) and members[labels[first]].all(at => through.has(at))
    )
  }

  is_covering
}

spec fn is_in_one_group(labels: [Size], through: [Size]) -> Bool {
  every at in through {
    at < labels.size and through[0] < labels.size and labels[at] == labels[through[0]]
  }
}

// No group reaches outside a link's loops, if those stand apart.
spec fn keeps_apart(crossings: [List<Size>], labels: [Size]) -> Bool {
  every through in crossings {
    if stands_apart(crossings, through) {
      every at, label in labels { through.has(at) == through.has(label) }
    }
  }
}

fn label_groups(loop_count: Size, crossings: [List<Size>]) -> List<Size> {
  proved require are_below(crossings, loop_count)
  claim result.size == loop_count, keeps_apart(crossings, result)
  claim every through in crossings { is_in_one_group(result, through) }

  var groups = Parts(loop_count)
  for link, through in crossings {
    for i, at in through {
      invariant groups.labels.size == loop_count, keeps_apart(crossings, groups.labels)
      invariant every done in crossings[..link] { is_in_one_group(groups.labels, done) }
      invariant is_in_one_group(groups.labels, through[..i])

      _ = groups.join(through[0], at)
    }
  }

  groups.all_labels()
}

fn members_by_label(labels: [Size]) -> List<List<Size>> {
  claim result.size == labels.size
  claim every label, members in result {
    every at: Size {
      members.has(at) == (at < labels.size and labels[at] == label)
    }
  }

  var members = List.filled(labels.size, List<Size>())
  for at, label in labels { members[label].push(at) }

  members
}
