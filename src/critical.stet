// Finds the tunnels that are critical for each place, by one depth-first search.
//
// The search starts from all the exits at once, as if they were one place. The tunnel by which it
// enters a place is critical unless another leads from there, or from a place found through there,
// to one that was found earlier.
part proofs/critical

import ./mine
import ./records { Place, Tunnel }
import ./specs/contents { Contents }
import ./specs/meaning { has_way_out, is_critical, with_closed }
import ./specs/reachability
import ./survey { Leg, Survey, is_leg }

// What the search knows of a place. Orders count from 1, and an exit's is 0.
data Visit {
  order: Size,
  back: Leg,     // the way that the search came
  lowest: Size,  // the lowest order that going deeper, and then taking one other tunnel, leads to
  first_critical: Leg? = none,
}

// Has the places that reach an exit and aren't one, in the order that they were found.
pub type Bottlenecks { visits: Map<Place, Visit> }

fn search(survey: Survey) -> Map<Place, Visit> {
  var visits = Map<Place, Visit>(), pending = List<(Place, Leg)>()
  for exit in survey.exits() {
    for leg in survey.places[exit].legs { pending.push((exit, leg)) }
  }

  while pending.pop() is some((from, leg)) {
    if not leg.is_open or visits.has(leg.to) or survey.is_exit(leg.to) { continue }
    order = visits.size + 1
    visits[leg.to] = Visit { order, back: Leg { ..leg, to: from }, lowest: order }
    for next in survey.places[leg.to].legs { pending.push((leg.to, next)) }
  }

  visits
}

// The places that were found through this one have to be done first.
fn Bottlenecks.find_lowest(edit self, place: Place, legs: [Leg]) {
  var visit = @visits[place]
  for leg in legs {
    if not leg.is_open or leg == visit.back { continue }
    visit.lowest = min(visit.lowest, match @visits.get(leg.to) {
      none => 0
      some(next) if next.back.tunnel == leg.tunnel => next.lowest
      some(next) => next.order
    })
  }

  @visits[place] = visit
}

pub fn find(survey: Survey) -> Bottlenecks {
  claim every contents: Contents {
    if survey.describes(contents) { result.is_exact(contents) }
  } by {
    confirmed_is_exact(result, survey, contents)
  }

  var found = Bottlenecks { visits: search(survey) }
  places = found.visits.keys()
  for place in reverse places { found.find_lowest(place, survey.places[place].legs) }
  for place in places {
    Visit { order, back, lowest, .. } = found.visits[place]
    found.visits[place].first_critical = if lowest == order {
      back
    } else {
      found.first_for(back.to)
    }
  }

  if not found.confirm(survey) { panic("the search finds exactly the critical tunnels") }
  found
}

// The search isn't proved. Its answer is checked instead, and proofs/critical.stet shows that these
// tests are enough.
fn Bottlenecks.confirm(self, survey: Survey) -> Bool {
  survey.places.all((place, site) => {
    not @reaches_exit(survey, place) or site.legs.all(leg => @keeps_to_zone(survey, place, leg))
  }) and @visits.all((place, visit) => @is_explained(survey, place, visit))
}

fn Bottlenecks.reaches_exit(self, survey: Survey, place: Place) -> Bool {
  @visits.has(place) or survey.is_exit(place)
}

fn Bottlenecks.order_of(self, place: Place) -> Size { @visits.get(place)?.order else 0 }

// A zone is the places that have the same first critical tunnel. Only such a tunnel joins two.
fn Bottlenecks.keeps_to_zone(self, survey: Survey, place: Place, leg: Leg) -> Bool {
  if not leg.is_open { return true }
  (here, there) = (@first_for(place), @first_for(leg.to))
  @reaches_exit(survey, leg.to)
    and (here == there or here == leg or there == Leg { ..leg, to: place })
}

// The leg is open, and leads to an order as low as `lowest`, or deeper on the way to one.
fn Bottlenecks.is_way_round(self, visit: Visit, leg: Leg) -> Bool {
  leg.is_open and leg.tunnel != visit.back.tunnel and match @visits.get(leg.to) {
    none => true
    some(next) =>
      next.order <= visit.lowest or (next.order > visit.order and next.lowest <= visit.lowest)
  }
}

// The place has a way back, which is either critical or has a way round it.
fn Bottlenecks.is_explained(self, survey: Survey, place: Place, visit: Visit) -> Bool {
  site = survey.places.get(place) else return false
  Visit { order, back, lowest, first_critical } = visit
  site.kind != :exit
    and back.is_open
    and site.legs.has(back)
    and @order_of(back.to) < order <= @visits.size
    and (first_critical.map(leg => @order_of(leg.to) < order) else true)
    and if lowest < order {
      site.legs.any(leg => @is_way_round(visit, leg))
    } else {
      first_critical == back
    }
}

// The tunnel is the place's first critical one, or the first for where that leads, and so on.
pub spec fn Bottlenecks.names(self, tunnel: Tunnel, place: Place) -> Bool {
  decreases @order_of(place)

  leg = @first_for(place) else return false
  leg.tunnel == tunnel or (@order_of(leg.to) < @order_of(place) and @names(tunnel, leg.to))
}

pub spec fn Bottlenecks.leads_outward(self) -> Bool {
  every _, visit in @visits {
    if visit.first_critical is some(leg) { @order_of(leg.to) < visit.order }
  }
}

pub spec fn Bottlenecks.is_exact(self, contents: Contents) -> Bool {
  @leads_outward() and every place, _ in contents.tallies {
    (meaning.kind_of(contents, place) == :exit
        or @is_cut_off(place) == not has_way_out(contents, place))
      and every tunnel: Tunnel {
        @names(tunnel, place) == is_critical(contents, tunnel, place)
      }
  }
}

// The place can't be an exit.
pub fn Bottlenecks.is_cut_off(self, place: Place) -> Bool { not @visits.has(place) }

// Returns the first critical tunnel that's met on walking out.
pub fn Bottlenecks.first_for(self, place: Place) -> Leg? { (try @visits.get(place)).first_critical }

// Returns the tunnels that are critical for this place.
pub fn Bottlenecks.all_for(self, place: Place) -> Set<Tunnel> {
  claim if @leads_outward() {
    every tunnel: Tunnel { result.has(tunnel) == @names(tunnel, place) }
  }

  var tunnels = Set<Tunnel>(), at = place
  while @first_for(at) is some(leg) {
    invariant if @leads_outward() {
      every tunnel: Tunnel {
        @names(tunnel, place) == (tunnels.has(tunnel) or @names(tunnel, at))
      }
    }

    tunnels.add(leg.tunnel)
    at = leg.to
  }

  tunnels
}

// Returns how many work areas each tunnel is critical for, if there are any.
pub fn Bottlenecks.count_areas(self, survey: Survey) -> Map<Tunnel, Int> {
  var counts = Map<Tunnel, Int>()
  for place in reverse @visits.keys() {
    Visit { back, first_critical, .. } = @visits[place]
    leg = first_critical else continue
    if survey.places[place].kind == :area { counts.increment(leg.tunnel) }

    // The place just inside a critical tunnel is the last to be counted for it. All of its areas
    // depend on the next one too.
    if leg == back and counts.get(leg.tunnel) is some(areas) and @first_for(leg.to) is some(next) {
      counts.get_or_insert(next.tunnel, 0) += areas
    }
  }

  counts
}
