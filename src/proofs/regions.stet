// Why `confirm`'s two tests are enough. No link leaves a region, so no route does. Every place has
// a way to its leader, so any two in a region have a route.
part of regions

spec fn no_link_leaves(links: [Link], leaders: [Size]) -> Bool {
  every link in links { stays_in_region(link, leaders) }
}

spec fn all_lead_home(links: [Link], leaders: [Size], ways: [Way]) -> Bool {
  ways.size == leaders.size and every place in 0..leaders.size {
    leaders[place] == place or leads_closer(links, ways, place)
  }
}

proof fn route_stays_in_region(
  links: [Link],
  leaders: [Size],
  route: Route,
  first: Size,
  last: Int,
) {
  require no_link_leaves(links, leaders), first < leaders.size, is_route(links, route, first, last)
  claim 0 <= last < leaders.size and leaders[first] == leaders[last]
  decreases route.places.size

  earlier = route.places[..route.places.size - 1]
  if earlier.last() is some(previous) {
    route_stays_in_region(links, leaders, Route { places: earlier }, first, previous)
  }
}

// Goes from the first place to the leader, and from there to the last.
spec fn route_via_leader(
  links: [Link],
  leaders: [Size],
  ways: [Way],
  first: Size,
  last: Size,
) -> Route {
  require no_link_leaves(links, leaders), all_lead_home(links, leaders, ways)
  require first < leaders.size, last < leaders.size, leaders[first] == leaders[last]
  claim is_route(links, result, first, last)
  decreases ways[first].distance + ways[last].distance

  if leaders[first] != first {
    next = links[ways[first].link].other_end(first)
    Route { places: [Int(first)] + route_via_leader(links, leaders, ways, next, last).places }
  } else if leaders[last] != last {
    previous = links[ways[last].link].other_end(last)
    Route { places: route_via_leader(links, leaders, ways, first, previous).places + [Int(last)] }
  } else {
    Route { places: [Int(first)] }
  }
}

proof fn pair_is_exact(links: [Link], leaders: [Size], ways: [Way], first: Size, last: Size) {
  require no_link_leaves(links, leaders), all_lead_home(links, leaders, ways)
  require first < leaders.size, last < leaders.size
  claim (leaders[first] == leaders[last])
    == any route: Route { is_route(links, route, first, last) }

  if leaders[first] == leaders[last] {
    prove is_route(links, route_via_leader(links, leaders, ways, first, last), first, last)
  } else {
    prove every route: Route {
      if is_route(links, route, first, last) { false }
    } by {
      route_stays_in_region(links, leaders, route, first, last)
    }
  }
}

proof fn ways_show_exactness(links: [Link], leaders: [Size], ways: [Way]) {
  require no_link_leaves(links, leaders), all_lead_home(links, leaders, ways)
  claim is_exact(links, leaders)

  prove every first in 0..leaders.size {
    every last in 0..leaders.size {
      (leaders[first] == leaders[last]) == any route: Route { is_route(links, route, first, last) }
    }
  } by {
    pair_is_exact(links, leaders, ways, first, last)
  }
}
