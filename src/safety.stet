// The questions about ways out, by name.
part proofs/safety

import ./contents { Contents }
import ./critical { Bottlenecks }
import ./edits { Name }
import ./index { Index }
import ./meaning { is_critical, is_critical_for, is_in_order }
import ./mine
import ./records { Place, Tunnel }
import ./survey { Leg, Survey }
import ./walks

// `through` is the first critical tunnel on the way out.
pub data AreaAtRisk { name: Text, through: Text }

pub data CriticalTunnel { name: Text, areas: Int }

// The work areas are in order of name. The tunnels are by most areas, and then by name.
pub data Risks {
  areas: Int,
  cut_off: List<Text>,
  one_way_out: List<AreaAtRisk>,
  tunnels: List<CriticalTunnel>,
}

// Each is a work area with a tunnel that's critical for it, and no area that has one is missing.
spec fn are_at_risk(contents: Contents, areas: [AreaAtRisk]) -> Bool {
  every area in areas {
    meaning.area_named(contents, area.name) is not none
      and is_critical_for(contents, area.through, area.name)
  }
    and every name: Text {
      every tunnel: Tunnel {
        if meaning.area_named(contents, name) is some(place)
            and is_critical(contents, tunnel, place) {
          any area in areas { area.name == name }
        }
      }
    }
}

spec fn is_known(contents: Contents, survey: Survey, bottlenecks: Bottlenecks) -> Bool {
  survey.describes(contents) and bottlenecks.is_exact(contents)
}

fn areas_cut_off(survey: Survey, bottlenecks: Bottlenecks) -> List<Text> {
  claim every contents: Contents {
    if is_known(contents, survey, bottlenecks) {
      every name: Text { result.has(name) == meaning.is_cut_off(contents, name) }
    }
  }

  survey.places
    .filter_map((place, site) => {
      if site.kind == :area and bottlenecks.is_cut_off(place) { copy site.name } else { none }
    })
    .sorted()
}

fn areas_at_risk(survey: Survey, bottlenecks: Bottlenecks) -> List<AreaAtRisk> {
  claim every contents: Contents {
    if is_known(contents, survey, bottlenecks) { are_at_risk(contents, result) }
  } by {
    listed_areas_are_at_risk(contents, survey, bottlenecks, result)
  }

  var areas = List<AreaAtRisk>()
  for place, site in survey.places {
    invariant has_listed(survey, bottlenecks, areas, known => not _rest.has(known))

    if site.kind == :area and bottlenecks.first_for(place) is some(leg) {
      areas.push(AreaAtRisk { name: site.name, through: survey.tunnel_names[leg.tunnel] })
    }
  }

  areas.sort_by(area => area.name[..])
  areas
}

pub fn risks(edit index: Index) -> Risks {
  spec contents = old index.contents
  claim if index.agrees { old index.agrees }
  claim if succeeds and index.agrees and is_in_order(contents) {
    are_at_risk(contents, result.one_way_out) and every name: Text {
      result.cut_off.has(name) == meaning.is_cut_off(contents, name)
    }
  }

  survey = Survey.of(edit index)
  bottlenecks = critical.find(survey)
  tunnels = bottlenecks.count_areas(survey)
    .map((tunnel, areas) => { CriticalTunnel { name: survey.tunnel_names[tunnel], areas } })

  Risks {
    areas: survey.places.count((_, site) => site.kind == :area),
    cut_off: areas_cut_off(survey, bottlenecks),
    one_way_out: areas_at_risk(survey, bottlenecks),
    tunnels: tunnels.sorted_by(tunnel => (-tunnel.areas, tunnel.name[..])),
  }
}

pub type Mark = critical | closed

// One line of a route: a tunnel, and the place that it leads to.
pub data Direction { tunnel: Text, to: Text, mark: Mark? }

pub type Route = List<Direction>

pub type Escape =
  | exit
  | one_way_out(Route)
  | two_ways_out(better: Route, other: Route)
  | cut_off(Route?)  // none if there would be no route even with every tunnel open

fn directions(survey: Survey, legs: [Leg], critical_tunnels: Set<Tunnel>) -> Route {
  legs.map(leg => Direction {
    tunnel: survey.tunnel_names[leg.tunnel],
    to: survey.places[leg.to].name,
    mark: if not leg.is_open {
      :closed
    } else if critical_tunnels.has(leg.tunnel) {
      :critical
    } else {
      none
    },
  })
}

pub fn escape(edit index: Index, name: Name) -> Escape {
  start = mine.place_named(edit index, name)
  survey = Survey.of(edit index)
  if survey.is_exit(start) { return :exit }

  bottlenecks = critical.find(survey)
  critical_tunnels = bottlenecks.all_for(start)
  if bottlenecks.is_cut_off(start) {
    :cut_off(walks.best_route(survey, start).map(legs => directions(survey, legs, Set())))
  } else if critical_tunnels.is_empty() {
    (better, other) = walks.best_pair(survey, start)
    :two_ways_out(directions(survey, better, Set()), directions(survey, other, Set()))
  } else {
    legs = walks.best_route(survey, start) else panic("a place that reaches an exit has a route")
    :one_way_out(directions(survey, legs, critical_tunnels))
  }
}
