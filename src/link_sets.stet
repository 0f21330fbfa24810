// A few of a survey's links. Loops combine as these sets do: a link that's in both cancels.

pub type LinkSet { pub readonly links: List<Size> }
  claim is_rising(@links)

spec fn is_rising(links: [Size]) -> Bool {
  every j in 0..links.size {
    every i in 0..j { links[i] < links[j] }
  }
}

pub fn LinkSet.of(links: [Size]) -> LinkSet {
  claim every n: Size { result.links.has(n) == links.has(n) }

  var rising = links.sorted()
  rising.dedup()
  LinkSet { links: rising }
}

pub fn LinkSet.has(self, link: Size) -> Bool {
  claim result == @links.has(link)

  @links.get(@links.partition_point(each => each < link)) == link
}

pub fn LinkSet.shares_odd_count(self, other: LinkSet) -> Bool {
  @links.count(link => other.has(link)) % 2 == 1
}

// Keeps the links that are in just one of the two sets.
pub fn LinkSet.toggle_all(edit self, other: LinkSet) {
  claim every n: Size { @links.has(n) == ((old @links).has(n) != other.links.has(n)) }

  var merged = List<Size>(), next = 0
  for at, link in other.links {
    invariant is_merged(merged, @links, next, other.links, at)

    while next < @links.size and @links[next] < link {
      merged.push(@links[next])
      next += 1
    }

    if @links.get(next) == link { next += 1 } else { merged.push(link) }
  }

  merged.extend(@links[next..])
  @links = merged
}

// The first `i` of `a` and the first `j` of `b` are merged, and are all below those that are left.
spec fn is_merged(merged: [Size], a: [Size], i: Int, b: [Size], j: Int) -> Bool {
  0 <= i <= a.size
    and 0 <= j <= b.size
    and is_rising(merged)
    and (every n: Size { merged.has(n) == (a[..i].has(n) != b[..j].has(n)) })
    and (i == 0 or j == b.size or a[i - 1] < b[j])
    and (j == 0 or i == a.size or b[j - 1] < a[i])
}

type Few = Int where 0 <= it < 10

test "sets of links act as plain lists do" (first: List<Few>, second: List<Few>) {
  var set = LinkSet.of(first.map(n => Size(n)))
  other = LinkSet.of(second.map(n => Size(n)))
  all = List.filled_by(10, n => n)
  shared_count = all.count(n => first.has(n) and second.has(n))
  expect set.shares_odd_count(other) == (shared_count % 2 == 1)

  set.toggle_all(other)
  expect set.links == all.filter(n => first.has(n) != second.has(n))
  expect all.all(n => set.has(n) == set.links.has(n))
}
