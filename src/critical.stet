// Finds the tunnels that are critical for each place, by one depth-first search.
//
// The search starts from all the exits at once, as if they were one place. The tunnel by which it
// enters a place is critical unless another leads from there, or from a place found through there,
// to one that was found earlier.
import ./records { Place, Tunnel }
import ./survey { Leg, Survey }

// What the search knows of a place. Orders count from 1, and an exit's is 0.
data Visit {
  order: Size,
  back: Leg,     // the way that the search came
  lowest: Size,  // the lowest order that going deeper, and then taking one other tunnel, leads to
  first_critical: Leg? = none,
}

// Has the places that reach an exit and aren't one, in the order that they were found.
pub type Bottlenecks { visits: Map<Place, Visit> }

fn search(survey: Survey) -> Map<Place, Visit> {
  var visits = Map<Place, Visit>(), pending = List<(Place, Leg)>()
  for exit in survey.exits() {
    for leg in survey.places[exit].legs { pending.push((exit, leg)) }
  }

  while pending.pop() is some((from, leg)) {
    if not leg.is_open or visits.has(leg.to) or survey.is_exit(leg.to) { continue }
    order = visits.size + 1
    visits[leg.to] = Visit { order, back: Leg { ..leg, to: from }, lowest: order }
    for next in survey.places[leg.to].legs { pending.push((leg.to, next)) }
  }

  visits
}

// The places that were found through this one have to be done first.
fn Bottlenecks.find_lowest(edit self, place: Place, legs: [Leg]) {
  var visit = @visits[place]
  for leg in legs {
    if not leg.is_open or leg == visit.back { continue }
    visit.lowest = min(visit.lowest, match @visits.get(leg.to) {
      none => 0
      some(next) if next.back.tunnel == leg.tunnel => next.lowest
      some(next) => next.order
    })
  }

  @visits[place] = visit
}

pub fn find(survey: Survey) -> Bottlenecks {
  var found = Bottlenecks { visits: search(survey) }
  places = found.visits.keys()
  for place in reverse places { found.find_lowest(place, survey.places[place].legs) }
  for place in places {
    Visit { order, back, lowest, .. } = found.visits[place]
    found.visits[place].first_critical = if lowest == order {
      back
    } else {
      found.first_for(back.to)
    }
  }

  found
}

// The place can't be an exit.
pub fn Bottlenecks.is_cut_off(self, place: Place) -> Bool { not @visits.has(place) }

// Returns the first critical tunnel that's met on walking out.
pub fn Bottlenecks.first_for(self, place: Place) -> Leg? { (try @visits.get(place)).first_critical }

// Returns the tunnels that are critical for this place.
pub fn Bottlenecks.all_for(self, place: Place) -> Set<Tunnel> {
  var tunnels = Set<Tunnel>(), at = place
  while @first_for(at) is some(leg) {
    tunnels.add(leg.tunnel)
    at = leg.to
  }

  tunnels
}

// Returns how many work areas each tunnel is critical for, if there are any.
pub fn Bottlenecks.count_areas(self, survey: Survey) -> Map<Tunnel, Int> {
  var counts = Map<Tunnel, Int>()
  for place in reverse @visits.keys() {
    Visit { back, first_critical, .. } = @visits[place]
    leg = first_critical else continue
    if survey.places[place].kind == :area { counts.increment(leg.tunnel) }

    // The place just inside a critical tunnel is the last to be counted for it. All of its areas
    // depend on the next one too.
    if leg == back and counts.get(leg.tunnel) is some(areas) and @first_for(leg.to) is some(next) {
      counts.get_or_insert(next.tunnel, 0) += areas
    }
  }

  counts
}
