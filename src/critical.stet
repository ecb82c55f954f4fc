// Finds the tunnels that are critical for each place, by one depth-first search.
//
// The search starts from all the exits at once, as if they were one place. The tunnel by which it
// enters a place is critical unless another leads from there, or from a place found through there,
// to one that was found earlier.
import ./records { Place, Tunnel }
import ./survey { Leg, Survey }

// How the search came to a place. `order` counts from 1, and an exit's is 0.
data Visit { order: Int, back: Leg }

// Returns the places that reach an exit and aren't one, in the order that they were found.
fn search(survey: Survey) -> Map<Place, Visit> {
  var visits = Map<Place, Visit>(), pending = List<(Place, Leg)>()
  for exit in survey.exits() {
    for leg in survey.open_legs(exit) { pending.push((exit, leg)) }
  }

  while pending.pop() is some((from, Leg { tunnel, to })) {
    if survey.is_exit(to) or visits.has(to) { continue }
    visits[to] = Visit { order: visits.size + 1, back: Leg { tunnel, to: from } }
    for leg in survey.open_legs(to) { pending.push((to, leg)) }
  }

  visits
}

// Returns, for each place, the lowest order that can be reached from it by going deeper and then
// taking one tunnel that the search didn't.
fn lowest_orders(survey: Survey, visits: Map<Place, Visit>) -> Map<Place, Int> {
  var lowest = Map<Place, Int>()
  for place in reverse visits.keys() {
    visit = visits[place]
    var low = visit.order
    for leg in survey.open_legs(place) {
      if leg == visit.back { continue }
      low = min(low, match visits.get(leg.to) {
        none => 0
        some(next) if next.back.tunnel == leg.tunnel => lowest[leg.to]
        some(next) => next.order
      })
    }

    lowest[place] = low
  }

  lowest
}

// For each place that reaches an exit and isn't one, the first critical tunnel on its way out, if
// it has any. A place comes after the one that its tunnel leads to.
pub data Bottlenecks { first: Map<Place, Leg?> }

pub fn find(survey: Survey) -> Bottlenecks {
  visits = search(survey)
  lowest = lowest_orders(survey, visits)
  var found = Bottlenecks { first: Map() }
  for place, Visit { order, back } in visits {
    found.first[place] = if lowest[place] == order { back } else { found.first_for(back.to) }
  }

  found
}

pub fn Bottlenecks.first_for(self, place: Place) -> Leg? { try @first.get(place) }

// Returns the tunnels that are critical for this place.
pub fn Bottlenecks.all_for(self, place: Place) -> Set<Tunnel> {
  var tunnels = Set<Tunnel>(), at = place
  while @first_for(at) is some(leg) {
    tunnels.add(leg.tunnel)
    at = leg.to
  }

  tunnels
}

// Returns how many work areas each tunnel is critical for, if there are any.
pub fn Bottlenecks.count_areas(self, survey: Survey) -> Map<Tunnel, Int> {
  var counts = Map<Tunnel, Int>()
  for place in reverse @first.keys() {
    leg = @first_for(place) else continue
    if survey.places[place].kind == :area { counts.increment(leg.tunnel) }

    // The last place to be counted for a tunnel is the one at its inner end. Its areas also depend
    // on the next critical tunnel.
    if survey.places[place].legs.has(leg)
        and counts.get(leg.tunnel) is some(areas)
        and @first_for(leg.to) is some(next) {
      counts.get_or_insert(next.tunnel, 0) += areas
    }
  }

  counts
}
