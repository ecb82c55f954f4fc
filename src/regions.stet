// Confirms that a division of places into regions is exactly right, knowing nothing of the index.
part proofs/regions

// An open tunnel between two places, which are numbered from 0.
pub data Link { from: Size, to: Size }

pub spec fn are_adjacent(links: [Link], first: Int, second: Int) -> Bool {
  any link in links {
    (link.from == first and link.to == second) or (link.from == second and link.to == first)
  }
}

pub spec data Route { places: List<Int> }

// One can walk from the first place to the last, through the route's places in turn.
pub spec fn is_route(links: [Link], route: Route, first: Int, last: Int) -> Bool {
  places = route.places
  places.size > 0
    and places[0] == first
    and places[places.size - 1] == last
    and every i in 1..places.size { are_adjacent(links, places[i - 1], places[i]) }
}

// Two places have the same leader exactly when there's a route between them.
pub spec fn is_exact(links: [Link], leaders: [Size]) -> Bool {
  every first in 0..leaders.size {
    every last in 0..leaders.size {
      (leaders[first] == leaders[last]) == any route: Route { is_route(links, route, first, last) }
    }
  }
}

// A place's first step toward its leader, and how many steps that takes in all.
data Way { link: Size, distance: Size }

fn Link.other_end(self, place: Size) -> Size {
  if @from == place { @to } else { @from }
}

// Searches outward from every leader. It needs no proof, since its answer is checked.
fn find_ways(links: [Link], leaders: [Size]) -> List<Way> {
  var touching = List.filled(leaders.size, List<Size>())
  for number, link in links {
    touching[link.from].push(number)
    touching[link.to].push(number)
  }

  var ways = List.filled(leaders.size, Way { link: 0, distance: 0 }), pending = List<Size>()
  for place, leader in leaders {
    if leader == place { pending.push(place) }
  }

  while pending.pop() is some(place) {
    for link in touching[place] {
      next = links[link].other_end(place)
      if leaders[next] == next or ways[next].distance > 0 { continue }
      ways[next] = Way { link, distance: ways[place].distance + 1 }
      pending.push(next)
    }
  }

  ways
}

fn stays_in_region(link: Link, leaders: [Size]) -> Bool {
  link.from < leaders.size and link.to < leaders.size and leaders[link.from] == leaders[link.to]
}

fn leads_closer(links: [Link], ways: [Way], place: Size) -> Bool {
  way = ways.get(place) else return false
  link = links.get(way.link) else return false
  next = ways.get(link.other_end(place)) else return false
  (link.from == place or link.to == place) and next.distance < way.distance
}

// `leaders` has, for each place, the place that stands for its region and is its own leader.
pub fn confirm(links: [Link], leaders: [Size]) -> Bool {
  claim if result { is_exact(links, leaders) }

  if not links.all(link => stays_in_region(link, leaders)) { return false }
  ways = find_ways(links, leaders)
  for place, leader in leaders {
    if leader != place and not leads_closer(links, ways, place) { return false }
  }

  proof ways_show_exactness(links, leaders, ways)
  true
}
