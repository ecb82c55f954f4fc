// The questions about ways out, by name.
import ./critical
import ./edits { Name }
import ./index { Index }
import ./mine
import ./records { Tunnel }
import ./survey { Leg, Survey }
import ./walks

// `through` is the first critical tunnel on the way out.
pub data AreaAtRisk { name: Text, through: Text }

pub data CriticalTunnel { name: Text, areas: Int }

// The work areas are in order of name. The tunnels are by most areas, and then by name.
pub data Risks {
  areas: Int,
  cut_off: List<Text>,
  one_way_out: List<AreaAtRisk>,
  tunnels: List<CriticalTunnel>,
}

pub fn risks(edit index: Index) -> Risks {
  survey = Survey.of(edit index)
  bottlenecks = critical.find(survey)
  var areas = 0, cut_off = List<Text>(), one_way_out = List<AreaAtRisk>()
  for place, site in survey.places {
    if site.kind != :area { continue }
    areas += 1
    if bottlenecks.is_cut_off(place) {
      cut_off.push(site.name)
    } else if bottlenecks.first_for(place) is some(leg) {
      one_way_out.push(AreaAtRisk { name: site.name, through: survey.tunnel_names[leg.tunnel] })
    }
  }

  var tunnels = bottlenecks.count_areas(survey).map((tunnel, count) => {
    CriticalTunnel { name: survey.tunnel_names[tunnel], areas: count }
  })

  cut_off.sort()
  one_way_out.sort_by(area => area.name[..])
  tunnels.sort_by(tunnel => (-tunnel.areas, tunnel.name[..]))
  Risks { areas, cut_off, one_way_out, tunnels }
}

pub type Mark = critical | closed

// One line of a route: a tunnel, and the place that it leads to.
pub data Direction { tunnel: Text, to: Text, mark: Mark? }

pub type Route = List<Direction>

pub type Escape =
  | exit
  | one_way_out(Route)
  | two_ways_out(better: Route, other: Route)
  | cut_off(Route?)  // none if there would be no route even with every tunnel open

fn directions(survey: Survey, legs: [Leg], critical_tunnels: Set<Tunnel>) -> Route {
  legs.map(leg => Direction {
    tunnel: survey.tunnel_names[leg.tunnel],
    to: survey.places[leg.to].name,
    mark: if not leg.is_open {
      :closed
    } else if critical_tunnels.has(leg.tunnel) {
      :critical
    } else {
      none
    },
  })
}

pub fn escape(edit index: Index, name: Name) -> Escape {
  start = mine.place_named(edit index, name)
  survey = Survey.of(edit index)
  if survey.is_exit(start) { return :exit }

  bottlenecks = critical.find(survey)
  critical_tunnels = bottlenecks.all_for(start)
  if bottlenecks.is_cut_off(start) {
    :cut_off(walks.best_route(survey, start).map(legs => directions(survey, legs, Set())))
  } else if critical_tunnels.is_empty() {
    (better, other) = walks.best_pair(survey, start)
    :two_ways_out(directions(survey, better, Set()), directions(survey, other, Set()))
  } else {
    legs = walks.best_route(survey, start) else panic("a place that reaches an exit has a route")
    :one_way_out(directions(survey, legs, critical_tunnels))
  }
}
