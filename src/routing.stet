// Chooses the routes from a place to an exit.
import ./records { Place, Tunnel }
import ./survey { Leg, Survey }

// A place's first leg toward an exit, unless it is one, and the cost of the whole route.
data Way { leg: Leg?, cost: Int }

fn Way.first_leg(self) -> Leg { @leg else panic("only an exit has no leg to take") }

fn is_cheaper(first: (Int, Place), second: (Int, Place)) -> Bool { first.0 < second.0 }

// Returns the cheapest way out from each place that has one, by Dijkstra's search back from the
// exits. `cost_of` is given a place and a leg from it, and returns none to forbid that. If every
// cost is positive, ways that tie are ranked by their tunnels' names.
fn cheapest_ways(survey: Survey, cost_of: fn(Place, Leg) -> Int?) -> Map<Place, Way> {
  var ways = Map.of(survey.exits(), exit => (exit, Way { leg: none, cost: 0 }))
  var pending = Heap.of(ways.map((exit, way) => (way.cost, exit)), is_cheaper)
  while pending.pop(is_cheaper) is some((rest, end)) {
    if rest > ways[end].cost { continue }
    for inward in survey.places[end].legs {
      (place, leg) = (inward.to, Leg { ..inward, to: end })
      cost = rest + (cost_of(place, leg) else continue)
      edit way = ways.get_or_insert(place, Way { leg, cost: Int.max_value() })
      if cost < way.cost {
        way = Way { leg, cost }
        pending.push((cost, place), is_cheaper)
      } else if cost == way.cost
          and cost > rest  // Swapping to a free leg could make a loop.
          and survey.tunnel_names[leg.tunnel] < survey.tunnel_names[way.first_leg().tunnel] {
        way.leg = leg
      }
    }
  }

  ways
}

// Where one is after this many of the route's legs.
pub spec fn place_after(start: Place, route: [Leg], legs: Int) -> Place {
  route.get(legs - 1)?.to else start
}

// Each leg begins where the last one ended, and none at an exit.
spec fn is_walk(survey: Survey, start: Place, route: [Leg]) -> Bool {
  every i in 0..route.size {
    survey.places.get(place_after(start, route, i)) is some(site)
      and site.kind != :exit
      and site.legs.has(route[i])
  }
}

pub spec fn leads_out(survey: Survey, start: Place, route: [Leg]) -> Bool {
  is_walk(survey, start, route) and survey.is_exit(place_after(start, route, route.size))
}

// Walks until it comes to an exit. The searches aren't proved, so each leg is checked.
fn follow(survey: Survey, start: Place, leg_from: fn(Place) -> Leg) -> List<Leg> {
  claim leads_out(survey, start, result)

  var route = List<Leg>(), at = start
  while not survey.is_exit(at) {
    invariant is_walk(survey, start, route) and at == place_after(start, route, route.size)

    leg = leg_from(at)
    if not survey.places[at].legs.has(leg) { panic("a leg begins where the last one ended") }
    route.push(leg)
    at = leg.to
  }

  route
}

// Returns the route with the fewest closed tunnels, then the fewest tunnels, and then the first
// names. The start can't be an exit.
pub fn best_route(survey: Survey, start: Place) -> List<Leg>? {
  claim if result is some(route) { leads_out(survey, start, route) }

  // No best route has as many tunnels as there are places, so length never outweighs a closure.
  closed_cost = 1 + survey.places.size
  ways = cheapest_ways(survey, (_, leg) => if leg.is_open { 1 } else { closed_cost })
  if not ways.has(start) { return none }
  follow(survey, start, at => ways[at].first_leg())
}

// Returns a shortest route of open tunnels, and the detour that adds least to it. The detour may
// go backward through the first route's tunnels, which takes those out of both.
fn shortest_and_detour(survey: Survey, start: Place) -> (List<Leg>, List<Leg>) {
  ways = cheapest_ways(survey, (_, leg) => if leg.is_open { 1 } else { none })
  shortest = follow(survey, start, at => ways[at].first_leg())
  leads_to = Map.of(shortest, leg => (leg.tunnel, leg.to))

  // Going backward saves a tunnel, but the search can't have a negative cost. So each leg also pays
  // for its change in distance, which adds the same amount to every route.
  detours = cheapest_ways(survey, (from, leg) => match leads_to.get(leg.tunnel) {
    some(end) => if end == from { 0 } else { none }
    none if leg.is_open => 1 + ways[leg.to].cost - ways[from].cost
    none => none
  })

  (shortest, follow(survey, start, at => detours[at].first_leg()))
}

pub fn is_open(route: [Leg]) -> Bool { route.all(leg => leg.is_open) }

pub spec fn are_open_and_apart(first: [Leg], second: [Leg]) -> Bool {
  every leg in first { leg.is_open } and every leg in second {
    leg.is_open and every other in first { other.tunnel != leg.tunnel }
  }
}

// Returns two routes of open tunnels that share none, and have the fewest in total, by Suurballe's
// method. The better one is first. The start has to have two ways out.
pub fn best_pair(survey: Survey, start: Place) -> (List<Leg>, List<Leg>) {
  claim leads_out(survey, start, result.0) and leads_out(survey, start, result.1)
  claim are_open_and_apart(result.0, result.1)

  (shortest, detour) = shortest_and_detour(survey, start)
  shared = tunnels_of(shortest).intersection(tunnels_of(detour))
  var onward = Map<Place, List<Leg>>()
  for route in [shortest, detour] {
    var at = start
    for leg in route {
      if not shared.has(leg.tunnel) { onward.get_or_insert(at, []).push(leg) }
      at = leg.to
    }
  }

  first = follow(survey, start, at => take_leg(edit onward[at]))
  second = follow(survey, start, at => take_leg(edit onward[at]))
  used = tunnels_of(first)
  if not (is_open(first) and is_open(second)) or second.any(leg => used.has(leg.tunnel)) {
    panic("two ways out are open, and share no tunnel")
  }

  if rank(survey, first) < rank(survey, second) { (first, second) } else { (second, first) }
}

fn tunnels_of(route: [Leg]) -> Set<Tunnel> { Set.of(route.map(leg => leg.tunnel)) }

fn take_leg(edit legs: List<Leg>) -> Leg {
  legs.pop() else panic("a leg leaves a place for each that enters it")
}

// Two routes that share no tunnel differ in their first name.
fn rank(survey: Survey, route: [Leg]) -> (Int, Str) {
  (route.size, survey.tunnel_names[route[0].tunnel])
}
