// The questions about ways out, by name.
part proofs/safety

import ./critical { Bottlenecks }
import ./edits { Name, Refusal }
import ./index { Index }
import ./mine
import ./records { Place, Tunnel }
import ./routing
import ./specs/contents { Contents }
import ./specs/meaning { is_critical, is_critical_for, is_in_order }
import ./survey { Leg, Survey, is_leg }

// `through` is the first critical tunnel on the way out.
pub data AreaAtRisk { name: Text, through: Text }

pub data CriticalTunnel { name: Text, areas: Int }

// The work areas are in order of name. The tunnels are by most areas, and then by name.
pub data Risks {
  areas: Int,
  cut_off: List<Text>,
  one_way_out: List<AreaAtRisk>,
  tunnels: List<CriticalTunnel>,
}

// Each is a work area with a tunnel that's critical for it, and no area that has one is missing.
spec fn are_at_risk(contents: Contents, areas: [AreaAtRisk]) -> Bool {
  every area in areas {
    meaning.area_named(contents, area.name) is not none
      and is_critical_for(contents, area.through, area.name)
  }
    and every name: Text {
      every tunnel: Tunnel {
        if meaning.area_named(contents, name) is some(place)
            and is_critical(contents, tunnel, place) {
          any area in areas { area.name == name }
        }
      }
    }
}

spec fn is_known(contents: Contents, survey: Survey, bottlenecks: Bottlenecks) -> Bool {
  survey.describes(contents) and bottlenecks.is_exact(contents)
}

fn areas_cut_off(survey: Survey, bottlenecks: Bottlenecks) -> List<Text> {
  claim every contents: Contents {
    if is_known(contents, survey, bottlenecks) {
      every name: Text { result.has(name) == meaning.is_cut_off(contents, name) }
    }
  }

  survey.places
    .filter_map((place, site) => {
      if site.kind == :area and bottlenecks.is_cut_off(place) { copy site.name } else { none }
    })
    .sorted()
}

fn areas_at_risk(survey: Survey, bottlenecks: Bottlenecks) -> List<AreaAtRisk> {
  claim every contents: Contents {
    if is_known(contents, survey, bottlenecks) { are_at_risk(contents, result) }
  } by {
    listed_areas_are_at_risk(contents, survey, bottlenecks, result)
  }

  var areas = List<AreaAtRisk>()
  for place, site in survey.places {
    invariant has_listed(survey, bottlenecks, areas, known => not _rest.has(known))

    if site.kind == :area and bottlenecks.first_for(place) is some(leg) {
      areas.push(AreaAtRisk { name: site.name, through: survey.tunnel_names[leg.tunnel] })
    }
  }

  areas.sort_by(area => area.name[..])
  areas
}

pub fn risks(edit index: Index) -> Risks {
  spec contents = old index.contents
  claim if index.agrees { old index.agrees }
  claim if succeeds and index.agrees and is_in_order(contents) {
    are_at_risk(contents, result.one_way_out) and every name: Text {
      result.cut_off.has(name) == meaning.is_cut_off(contents, name)
    }
  }

  survey = Survey.of(edit index)
  bottlenecks = critical.find(survey)
  tunnels = bottlenecks.count_areas(survey)
    .map((tunnel, areas) => CriticalTunnel { name: survey.tunnel_names[tunnel], areas })

  Risks {
    areas: survey.places.count((_, site) => site.kind == :area),
    cut_off: areas_cut_off(survey, bottlenecks),
    one_way_out: areas_at_risk(survey, bottlenecks),
    tunnels: tunnels.sorted_by(tunnel => (-tunnel.areas, tunnel.name[..])),
  }
}

pub type Mark = critical | closed

// One line of a route: a tunnel, and the place that it leads to.
pub data Direction { tunnel: Text, to: Text, mark: Mark? }

pub type Route = List<Direction>

pub type Escape =
  | exit
  | one_way_out(Route)
  | two_ways_out(better: Route, other: Route)
  | cut_off(Route?)  // none if there would be no route even with every tunnel open

// The direction's tunnel joins its two places, and its mark is right for a walk from `start`.
spec fn is_direction(contents: Contents, start: Place, from: Place, direction: Direction) -> Bool {
  tunnel = contents.tunnels.get(direction.tunnel) else return false
  to = contents.places.get(direction.to) else return false
  is_leg(contents, from, Leg { tunnel, to, is_open: direction.mark != :closed })
    and (direction.mark == :critical) == is_critical(contents, tunnel, start)
}

// Where one is after this many of the route's directions.
spec fn place_after(contents: Contents, start: Place, route: [Direction], steps: Int) -> Place? {
  direction = route.get(steps - 1) else return start
  contents.places.get(direction.to)
}

// The route leads from the place to an exit, and passes no other.
spec fn leads_out(contents: Contents, start: Place, route: [Direction]) -> Bool {
  every i in 0..route.size {
    place_after(contents, start, route, i) is some(from)
      and meaning.kind_of(contents, from) != :exit
      and is_direction(contents, start, from, route[i])
  }
    and place_after(contents, start, route, route.size) is some(end)
    and meaning.kind_of(contents, end) == :exit
}

spec fn is_escape(contents: Contents, start: Place, answer: Escape) -> Bool {
  is_exit = meaning.kind_of(contents, start) == :exit
  match answer {
    :exit => is_exit
    :one_way_out(route) => leads_out(contents, start, route)
      and every direction in route { direction.mark != :closed }
      and any tunnel: Tunnel { is_critical(contents, tunnel, start) }
      and every tunnel: Tunnel {
        if is_critical(contents, tunnel, start) {
          any direction in route { contents.tunnels.get(direction.tunnel) == tunnel }
        }
      }
    :two_ways_out(better, other) => not is_exit
      and every tunnel: Tunnel { not is_critical(contents, tunnel, start) }
      and leads_out(contents, start, better)
      and leads_out(contents, start, other)
      and every first in better {
        first.mark is none
          and every second in other { second.mark is none and first.tunnel != second.tunnel }
      }
    :cut_off(found) => not meaning.has_way_out(contents, start)
      and if found is some(route) { leads_out(contents, start, route) }
  }
}

fn direction_for(survey: Survey, leg: Leg, critical_tunnels: Set<Tunnel>) -> Direction {
  Direction {
    tunnel: survey.tunnel_names[leg.tunnel],
    to: survey.places[leg.to].name,
    mark: if not leg.is_open {
      :closed
    } else if critical_tunnels.has(leg.tunnel) {
      :critical
    } else {
      none
    },
  }
}

fn directions(survey: Survey, start: Place, legs: [Leg], critical_tunnels: Set<Tunnel>) -> Route {
  proved require routing.leads_out(survey, start, legs)
  claim are_directions_for(survey, legs, critical_tunnels, result)
  claim every contents: Contents {
    if survey.describes(contents) and are_critical(contents, critical_tunnels, start) {
      leads_out(contents, start, result)
    }
  } by {
    directions_lead_out(contents, survey, start, legs, critical_tunnels, result)
  }

  legs.map(leg => direction_for(survey, leg, critical_tunnels))
}

fn escape_from(survey: Survey, start: Place) -> Escape {
  claim every contents: Contents {
    if survey.describes(contents) and contents.has_place(start) {
      is_escape(contents, start, result)
    }
  }

  if survey.is_exit(start) { return :exit }

  bottlenecks = critical.find(survey)
  critical_tunnels = bottlenecks.all_for(start)
  if bottlenecks.is_cut_off(start) {
    legs = routing.best_route(survey, start) else return :cut_off(none)
    :cut_off(directions(survey, start, legs, critical_tunnels))
  } else if critical_tunnels.is_empty() {
    (better, other) = routing.best_pair(survey, start)
    :two_ways_out(
      directions(survey, start, better, critical_tunnels),
      directions(survey, start, other, critical_tunnels),
    )
  } else if routing.best_route(survey, start) is some(legs) and routing.is_open(legs) {
    route = directions(survey, start, legs, critical_tunnels)
    prove every contents: Contents {
      if survey.describes(contents) and contents.has_place(start) {
        is_escape(contents, start, :one_way_out(route))
      }
    } by {
      one_way_is_right(contents, survey, start, legs, critical_tunnels, route)
    }

    :one_way_out(route)
  } else {
    panic("a place that reaches an exit has a route of open tunnels")
  }
}

pub fn escape(edit index: Index, name: Name) -> Escape {
  spec contents = old index.contents
  claim if index.agrees { old index.agrees }
  claim if succeeds and index.agrees and is_in_order(contents) {
    contents.places.get(name) is some(place) and is_escape(contents, place, result)
  }

  // Only a name that isn't on file is refused.
  claim if fails Refusal and index.agrees and is_in_order(contents) {
    not contents.places.has(name)
  }

  start = mine.place_named(edit index, name)
  escape_from(Survey.of(edit index), start)
}
