// Lemmas that tie the lists which `suspects` builds to the words that its claims use.
part of blunders

spec fn are_the_failed(closures: [Closure], failed: [Closure]) -> Bool {
  (every closure in failed { closure.is_failed() and closures.has(closure) })
    and every closure in closures { not closure.is_failed() or failed.has(closure) }
}

spec fn are_crossings(failed: [Closure], crossings: [List<Size>]) -> Bool {
  (every closure in failed {
    every leg in closure.path.legs { leg.link < crossings.size }
  })
    and every link, through in crossings {
      every n: Size {
        through.has(n) == (n < failed.size and failed[n].path.has_link(link))
      }
    }
}

spec fn has_explaining_leg(closures: [Closure], closure: Closure) -> Bool {
  any leg in closure.path.legs { explains(closures, leg.link) }
}

proof fn crossings_show_failures(
  closures: [Closure],
  failed: [Closure],
  crossings: [List<Size>],
  link: Size,
) {
  require are_the_failed(closures, failed), are_crossings(failed, crossings)
  claim is_on_failed_loop(closures, link)
    == (link < crossings.size and not crossings[link].is_empty())

  if link >= crossings.size or crossings[link].first() is none {
    prove every at, closure in failed { not closure.path.has_link(link) }
  }
}

proof fn standing_apart_is_covering(
  closures: [Closure],
  failed: [Closure],
  crossings: [List<Size>],
  link: Size,
) {
  require are_the_failed(closures, failed), are_crossings(failed, crossings), link < crossings.size
  claim groups.stands_apart(crossings, crossings[link]) == covers_its_group(closures, link)

  if covers_its_group(closures, link) {
    prove every other, through in crossings {
      every a in through {
        every b in through { not crossings[link].has(a) or crossings[link].has(b) }
      }
    } by {
      prove fails_on(failed[b], link)
    }
  } else if groups.stands_apart(crossings, crossings[link]) {
    prove every other: Size {
      every a, first in failed {
        every b, second in failed {
          if fails_on(first, link) and fails_on(first, other) and fails_on(second, other) {
            fails_on(second, link)
          }
        }
      }
    }
  }
}

// A link that explains a group is on all of its loops, so it's enough to look at one.
proof fn any_failed_loop_tells(closures: [Closure], closure: Closure, link: Size) {
  require closures.has(closure), fails_on(closure, link)
  claim is_explained(closures, link) == has_explaining_leg(closures, closure)

  prove every other: Size {
    if explains(closures, other) and share_failed_loop(closures, link, other) {
      fails_on(closure, other)
    }
  }
}

proof fn numbers_are_its_failed_loops(
  closures: [Closure],
  failed: [Closure],
  crossings: [List<Size>],
  suspect: Suspect,
) {
  require are_the_failed(closures, failed),
    are_crossings(failed, crossings),
    suspect.link < crossings.size
  require suspect.failed_loops.size == crossings[suspect.link].size
  require every i, at in crossings[suspect.link] {
    at < failed.size and suspect.failed_loops[i] == failed[at].number
  }

  claim has_its_failed_loops(closures, suspect)

  through = crossings[suspect.link]

  prove every at, closure in failed {
    if fails_on(closure, suspect.link) { suspect.failed_loops.has(closure.number) }
  } by {
    prove through.has(at)
  }
}

proof fn scattered_blunder_explains(
  closures: [Closure],
  blunders: [(Size, Height)],
  blunder: (Size, Height),
) {
  require are_scattered_blunders(closures, blunders), blunders.has(blunder)
  claim explains(closures, blunder.0)

  prove every other: Size {
    every closure in closures {
      if share_failed_loop(closures, blunder.0, other) and fails_on(closure, other) {
        fails_on(closure, blunder.0)
      }
    }
  }
}

proof fn only_its_twins_are_named(closures: [Closure], blunders: [(Size, Height)], link: Size) {
  require every closure in closures {
    not closure.is_failed() or any blunder in blunders { fails_on(closure, blunder.0) }
  }

  require every blunder in blunders { explains(closures, blunder.0) }
  require is_suspect(closures, link)
  claim explains(closures, link)
  claim any blunder in blunders { have_same_failed_loops(closures, link, blunder.0) }

  if closures.first_where(each => fails_on(each, link)) is some(closure)
      and blunders.first_where(each => fails_on(closure, each.0)) is some(cause) {
    prove share_failed_loop(closures, link, cause.0) and share_failed_loop(closures, cause.0, link)
    unfold explains(closures, cause.0)
    unfold covers_its_group(closures, link)
  }
}

proof fn exact_range_leaves_out_zero(closures: [Closure], link: Size, errors: ErrorRange?) {
  require is_exact_range(closures, link, errors)
  claim if errors is some(range) { range.leaves_out_zero() }
}
