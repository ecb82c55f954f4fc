import random
import ./tours { Capacity }

data Link { tunnel: Tunnel, from: Int, to: Int, is_open: Bool = false }
type World { index: Index, places: List<Place>, links: List<Link> }

fn new_world(capacity: Capacity, size: Int, pairs: [(Int, Int)]) -> World {
  var index = Index.new(capacity), links = List<Link>()
  places = List.filled_by(size, i => index.add_place("p{i}"))
  for i, (from, to) in pairs {
    tunnel = index.add_tunnel("t{i}", places[from], places[to])
    links.push(Link { tunnel, from, to })
  }

  World { index, places, links }
}

// The plain model: spread out along the open tunnels until nothing new is reached.
fn World.reached_from(self, start: Int) -> List<Bool> {
  var reached = List.filled_by(@places.size, i => i == start)
  while @links.first_where(it => it.is_open and reached[it.from] != reached[it.to]) is some(found) {
    (reached[found.from], reached[found.to]) = (true, true)
  }

  reached
}

// Follows the place's tour on foot. Each step has to start where the last one ended.
fn World.expect_round_trip(edit self, start: Place) {
  tour = region_of(edit @index, start)
  var pager = replace(edit @index, Index.new()).into_pager()
  var steps = List<(Place, Place)>(), scan = tours.scan(tour, :all)
  while scan.next_stop(edit pager) is some(stop) {
    place = records.place_at(stop)
    end = records.End(stop)
    steps.push(
      if @places.has(place) {
        (place, place)
      } else {
        (first, second) = end.tunnel(edit pager).ends()
        (end.place(edit pager), (if end == first { second } else { first }).place(edit pager))
      }
    )
  }

  @index = Index.open(pager)
  size = @index.total(tour).places
  expect steps.size == 3 * Int(size) - 2
  for i, (_, to) in steps { expect steps[(i + 1) % steps.size].0 == to }
}

// Opens or closes a tunnel, and compares the outcome and both its regions with the model.
fn World.toggle(edit self, which: Int) {
  Link { tunnel, from, to, is_open } = copy @links[which]
  @links[which].is_open = false
  joined_without_it = @reached_from(from)
  if is_open {
    closing = close(edit @index, tunnel)
    expect (closing is :split) == not joined_without_it[to]
    if closing is :replaced(by) { expect @links.any(it => it.tunnel == by and it.is_open) }
  } else {
    expect (open(edit @index, tunnel) is :joined) == not joined_without_it[to]
    @links[which].is_open = true
  }

  for start in [from, to] {
    @expect_round_trip(@places[start])
    for other, is_reached in @reached_from(start) {
      expect are_connected(edit @index, @places[start], @places[other]) == is_reached
    }
  }
}

test "places are connected exactly when open tunnels join them" (seed: u64, capacity: Capacity) {
  var rng = random.new(seed)
  size = 2 + rng.below(25)
  pairs = List.filled_by(1 + rng.below(3 * size), _ => {
    from = rng.below(size)
    (from, (from + 1 + rng.below(size - 1)) % size)
  })

  var world = new_world(capacity, size, pairs)
  for _ in 0..100 { world.toggle(rng.below(pairs.size)) }
}

test "closing any two tunnels and a third, among four places that are all joined" {
  pairs = [(0, 1), (0, 2), (0, 3), (1, 2), (1, 3), (2, 3), (1, 0)]
  var world = new_world(4, 4, pairs)
  for which in 0..pairs.size { world.toggle(which) }
  for first in 0..pairs.size {
    for second in 0..pairs.size {
      for which in [first, second, 2, first, second, 2] { world.toggle(which) }
    }
  }
}

test "the one spare that leads out is found among many that don't" {
  // Places 0 to 5 are all joined to each other, and a longer chain hangs from place 0.
  var pairs = List.filled_by(8, i => (if i == 0 { 0 } else { 5 + i }, 6 + i))
  for from in 0..6 {
    for to in from + 1..6 { pairs.push((from, to)) }
  }

  pairs.push((each(0..6), 13))
  var world = new_world(4, 14, pairs)
  for which in 0..pairs.size { world.toggle(which) }

  last = world.links[pairs.size - 1].tunnel
  expect close(edit world.index, world.links[0].tunnel) == :replaced(last)
  expect close(edit world.index, last) == :split
}

test "it's the smaller side that's searched" {
  // A chain of five, with two spares across its first tunnel. The lone place offers its newest
  // spare. The other side would offer the one that comes first on its tour, whichever is newer.
  var world = new_world(4, 5, [(0, 1), (1, 2), (2, 3), (3, 4), (0, 1), (0, 4)])
  for which in [0, 1, 2, 3] { world.toggle(which) }
  (older, newer) = each((4, 5), (5, 4))
  for which in [older, newer] { world.toggle(which) }
  expect close(edit world.index, world.links[0].tunnel) == :replaced(world.links[newer].tunnel)
}
