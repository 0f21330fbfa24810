// Chooses a minimum cycle basis, by de Pina's method.
//
// Each loop that's still to be found has a *witness*: a set of links that every loop so far uses
// an even number of. So does any combination of those loops, which makes a loop that uses an odd
// number independent of them. Taking the shortest such loop each time gives the shortest full set.
import graph { Network, Search, Step }
import ./link_sets { LinkSet }
import ./loops { Route }
import ./survey { Link, Survey }

pub fn find(survey: Survey) -> List<Route> {
  var finder = Finder.new(survey)
  var witnesses = finder.first_witnesses(), routes = List<Route>()

  // Any order gives a shortest set, but a small witness needs the fewest searches.
  while witnesses.find_min_by(witness => witness.links.size) is some(smallest) {
    witness = witnesses.swap_remove(smallest)
    route = finder.shortest_odd_loop(witness)

    // The new loop is odd for its own witness, so adding that to another odd one makes it even.
    on_route = LinkSet.of(route.links)
    for edit later in witnesses {
      if later.shares_odd_count(on_route) { later.toggle_all(witness) }
    }

    routes.push(route)
  }

  routes
}

type Finder {
  links: List<Link>,
  datum: Size,
  network: Network,
  millimetres: List<u32>,  // each link's length
  search: Search,          // kept between searches, so that each costs only as much as it visits
}

fn Finder.new(survey: Survey) -> Finder {
  links = survey.links()
  ends = links.map(link => (Int(link.from), Int(link.to)))
  count = survey.datum() + 1
  Finder {
    datum: survey.datum(),
    network: Network.undirected(count, ends) else panic("a survey is under 2^30 lines"),
    millimetres: links.map(link => u32(link.length.units)),
    search: Search.new(2 * count),
    links,
  }
}

// Every loop uses some link outside a spanning tree, so each of those starts a witness. The
// benchmarks' links have no length, so they're all in this tree, and never in a witness.
fn Finder.first_witnesses(self) -> List<LinkSet> {
  var is_in_tree = List.filled(@millimetres.size, false)
  for link in @network.minimum_spanning_tree(@millimetres) { is_in_tree[link] = true }

  var witnesses = List<LinkSet>()
  for link, in_tree in is_in_tree {
    if not in_tree { witnesses.push(LinkSet.of([link])) }
  }

  witnesses
}

// The shortest loop that uses an odd number of the witness's links. It has to use one of them,
// so only their marks are tried as starts. A walk from one start may double back on itself, but the
// shortest from any start can't, or cutting that part out would leave a shorter one.
fn Finder.shortest_odd_loop(edit self, witness: LinkSet) -> Route {
  var best: Route? = none, best_length = Int.max_value()
  for link in witness.links {
    start = @links[link].from
    (route, length) = @odd_walk_from(start, witness, shorter_than: best_length) else continue
    best = route
    best_length = length
  }

  best else panic("a link outside the tree makes an odd loop with the tree")
}

// Searches two copies of the survey, in which the witness's links cross from one copy to the
// other. Paths to both copies of a mark then join into a closed walk that's odd. The search only
// has to go half the walk's length, since the two paths leave the start in opposite directions.
//
// It never goes on from the datum, which would visit every benchmark for each loop. So the paths of
// a loop with a step have to meet at the datum, and one of them may be more than half of it.
fn Finder.odd_walk_from(
  edit self,
  start: Size,
  witness: LinkSet,
  shorter_than: Int,
) -> (Route, Int)? {
  var meeting: Size? = none, best_length = shorter_than, to_datum: Int? = none

  // allow(slow-guard): the list that's checked has one item.
  @search.start([Step { to: node(start, is_odd: false), cost: 0 }])
  while @search.next() is some((at, length)) and length + (to_datum else length) < best_length {
    mark = at / 2
    is_odd = at % 2 == 1
    if mark == @datum {
      to_datum = to_datum else length
    } else {
      neighbors = @network.successors(mark)
      for i, link in @network.out_edges(mark) {
        to = node(neighbors[i], is_odd: is_odd != witness.has(link))
        _ = @search.relax(Step { to, cost: @millimetres[link], edge: link })
      }
    }

    // This follows the steps above, since a reading from a mark to itself reaches the other copy.
    // Two paths that reach the datum by one benchmark have met there first, and a tie keeps that.
    if @search.paths.cost(node(mark, not is_odd)) is some(back) and length + back < best_length {
      meeting = mark
      best_length = length + back
    }
  }

  far = try meeting
  links = @path_to(node(far, is_odd: false)) + @path_to(node(far, is_odd: true)).reversed()
  (Route { start, links }, best_length)
}

fn Finder.path_to(self, reached: Size) -> List<Size> {
  path = @search.paths.path(reached) else panic("the search has reached this node")
  path.edges.map(edge => Size(edge))
}

fn node(mark: Size, is_odd: Bool) -> Size {
  if is_odd { 2 * mark + 1 } else { 2 * mark }
}
