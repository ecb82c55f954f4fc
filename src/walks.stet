// Chooses the routes from a place to an exit.
import ./records { Place }
import ./survey { Leg, Survey }

// A place's first leg toward an exit, and the cost of the whole route.
data Way { leg: Leg, cost: Int }

data Candidate { place: Place, way: Way, tunnel_name: Str }

fn is_better(first: Candidate, second: Candidate) -> Bool {
  (first.way.cost, first.tunnel_name) < (second.way.cost, second.tunnel_name)
}

// Returns the cheapest way out from each place that has one and isn't an exit, by Dijkstra's search
// back from the exits. `cost_of` is given a place and a leg from it, and returns none to forbid
// that. If every cost is positive, ways that tie are ranked by their tunnels' names.
fn cheapest_ways(survey: Survey, cost_of: fn(Place, Leg) -> Int?) -> Map<Place, Way> {
  var ways = Map<Place, Way>(), candidates = Heap<Candidate>()
  var settled = survey.exits().map(exit => (exit, 0))
  while settled.pop() is some((end, cost_from_end)) {
    for Leg { tunnel, to: place } in survey.places[end].legs {
      if survey.is_exit(place) or ways.has(place) { continue }
      leg = Leg { tunnel, to: end }
      cost = cost_of(place, leg) else continue
      way = Way { leg, cost: cost + cost_from_end }
      candidates.push(Candidate { place, way, tunnel_name: survey.tunnels[tunnel].name }, is_better)
    }

    while settled.is_empty() and candidates.pop(is_better) is some(Candidate { place, way, .. }) {
      if ways.has(place) { continue }
      ways[place] = way
      settled.push((place, way.cost))
    }
  }

  ways
}

// Walks until it comes to an exit.
fn follow(survey: Survey, start: Place, leg_from: fn(Place) -> Leg) -> List<Leg> {
  var route = List<Leg>(), at = start
  while not survey.is_exit(at) {
    leg = leg_from(at)
    route.push(leg)
    at = leg.to
  }

  route
}

// Returns the route with the fewest closed tunnels, then the fewest tunnels, and then the first
// names. The start can't be an exit.
pub fn best_route(survey: Survey, start: Place) -> List<Leg>? {
  // No best route has as many tunnels as there are places, so length never outweighs a closure.
  closed_cost = 1 + survey.places.size
  ways = cheapest_ways(survey, (_, leg) => if survey.is_open(leg.tunnel) { 1 } else { closed_cost })
  if not ways.has(start) { return none }
  follow(survey, start, at => ways[at].leg)
}
