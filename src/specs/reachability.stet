// What it means for tunnels to join two places, and the facts about that which the proofs need.
// Nothing here knows of trees or tours.
import ../records { Link, Place, Tunnel }

pub type Links = SpecMap<Tunnel, Link>

spec data Route { places: List<Place> }

spec fn are_adjacent(links: Links, first: Place, second: Place) -> Bool {
  any _, link in links {
    (link.from == first and link.to == second) or (link.from == second and link.to == first)
  }
}

// One can walk from the first place to the last, through the route's places in turn.
spec fn is_route(links: Links, route: Route, first: Place, last: Place) -> Bool {
  places = route.places
  places.size > 0
    and places[0] == first
    and places[places.size - 1] == last
    and every i in 1..places.size { are_adjacent(links, places[i - 1], places[i]) }
}

pub spec fn are_joined(links: Links, first: Place, last: Place) -> Bool {
  opaque
  any route: Route { is_route(links, route, first, last) }
}

proof fn route_keeps_to_its_side(
  links: Links,
  side: fn(Place) -> Bool,
  route: Route,
  first: Place,
  last: Place,
) {
  require is_route(links, route, first, last)
  require every _, link in links { side(link.from) == side(link.to) }
  claim side(first) == side(last)
  decreases route.places.size

  earlier = route.places[..route.places.size - 1]
  if earlier.last() is some(previous) {
    route_keeps_to_its_side(links, side, Route { places: earlier }, first, previous)
  }
}

// If no link crosses from one side to the other, no route does.
pub proof fn nothing_crosses(links: Links, side: fn(Place) -> Bool, first: Place, last: Place) {
  require every _, link in links { side(link.from) == side(link.to) }
  claim if are_joined(links, first, last) { side(first) == side(last) }

  prove every route: Route {
    if is_route(links, route, first, last) { side(first) == side(last) }
  } by {
    route_keeps_to_its_side(links, side, route, first, last)
  }
}

pub proof fn joined_to_itself(links: Links, place: Place) {
  claim are_joined(links, place, place)

  prove is_route(links, Route { places: [place] }, place, place)
}

proof fn one_step_further(links: Links, first: Place, last: Place, next: Place) {
  require are_adjacent(links, last, next)
  claim if are_joined(links, first, last) { are_joined(links, first, next) }

  prove every route: Route {
    if is_route(links, route, first, last) { are_joined(links, first, next) }
  } by {
    prove is_route(links, Route { places: route.places + [next] }, first, next)
  }
}

// Whatever reaches one end of a link reaches the other.
pub proof fn links_are_two_way(links: Links, start: Place) {
  claim every _, link in links {
    are_joined(links, start, link.from) == are_joined(links, start, link.to)
  } by {
    one_step_further(links, start, link.from, link.to)
    one_step_further(links, start, link.to, link.from)  // The other direction.
  }
}

pub proof fn joined_in_turn(links: Links, first: Place, second: Place, third: Place) {
  claim if are_joined(links, second, third) {
    are_joined(links, first, second) == are_joined(links, first, third)
  }

  links_are_two_way(links, first)
  nothing_crosses(links, place => are_joined(links, first, place), second, third)
}

pub proof fn joined_both_ways(links: Links, first: Place, second: Place) {
  claim are_joined(links, first, second) == are_joined(links, second, first)

  joined_to_itself(links, first)
  joined_in_turn(links, first, second, first)
}

pub proof fn more_links_join_more(fewer: Links, more: Links, first: Place, last: Place) {
  require every tunnel, link in fewer { more.get(tunnel) == link }
  claim if are_joined(fewer, first, last) { are_joined(more, first, last) }

  joined_to_itself(more, first)
  links_are_two_way(more, first)
  nothing_crosses(fewer, place => are_joined(more, first, place), first, last)
}

// `more` has all of these links, and this one as well.
pub spec fn has_one_more(fewer: Links, more: Links, tunnel: Tunnel, link: Link) -> Bool {
  not fewer.has(tunnel) and every other: Tunnel {
    more.get(other) == if other == tunnel { some(link) } else { fewer.get(other) }
  }
}

// The two places are joined, or would be with this link.
pub spec fn are_joined_with(links: Links, link: Link, first: Place, last: Place) -> Bool {
  are_joined(links, first, last)
    or (are_joined(links, first, link.from) and are_joined(links, link.to, last))
    or (are_joined(links, first, link.to) and are_joined(links, link.from, last))
}

pub proof fn one_more_link(
  fewer: Links,
  more: Links,
  tunnel: Tunnel,
  link: Link,
  first: Place,
  last: Place,
) {
  require has_one_more(fewer, more, tunnel, link)
  claim are_joined(more, first, last) == are_joined_with(fewer, link, first, last)

  if are_joined(more, first, last) {
    joined_to_itself(fewer, first)
    joined_to_itself(fewer, link.from)
    joined_to_itself(fewer, link.to)
    links_are_two_way(fewer, first)
    links_are_two_way(fewer, link.from)
    links_are_two_way(fewer, link.to)
    nothing_crosses(more, place => are_joined_with(fewer, link, first, place), first, last)
  } else {
    // Each part of a route that uses the new link is still there, and the parts join up.
    more_links_join_more(fewer, more, first, last)
    more_links_join_more(fewer, more, first, link.from)
    more_links_join_more(fewer, more, first, link.to)
    more_links_join_more(fewer, more, link.from, last)
    more_links_join_more(fewer, more, link.to, last)
    prove more.get(tunnel) == link
    links_are_two_way(more, first)
  }
}
