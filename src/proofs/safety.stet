// Why what's found in a survey is true of the mine, by name.
part of safety

spec fn is_listed_as(
  survey: Survey,
  bottlenecks: Bottlenecks,
  place: Place,
  area: AreaAtRisk,
) -> Bool {
  survey.places.get(place) is some(site)
    and site.kind == :area
    and site.name == area.name
    and bottlenecks.first_for(place) is some(leg)
    and survey.tunnel_names.get(leg.tunnel) == area.through
}

// The list has all of the work areas so far that have a critical tunnel, and no others.
spec fn has_listed(
  survey: Survey,
  bottlenecks: Bottlenecks,
  areas: [AreaAtRisk],
  is_done: fn(Place) -> Bool,
) -> Bool {
  every area in areas {
    any place, _ in survey.places { is_listed_as(survey, bottlenecks, place, area) }
  }
    and every place, site in survey.places {
      if is_done(place) and site.kind == :area and bottlenecks.first_for(place) is not none {
        any area in areas { area.name == site.name }
      }
    }
}

proof fn listed_areas_are_at_risk(
  contents: Contents,
  survey: Survey,
  bottlenecks: Bottlenecks,
  areas: [AreaAtRisk],
) {
  require is_known(contents, survey, bottlenecks), has_listed(survey, bottlenecks, areas, _ => true)
  claim are_at_risk(contents, areas)

  prove every place, _ in survey.places {
    if bottlenecks.first_for(place) is some(leg) { is_critical(contents, leg.tunnel, place) }
  } by {
    if bottlenecks.first_for(place) is some(leg) { prove bottlenecks.names(leg.tunnel, place) }
  }

  prove every place, _ in survey.places {
    every tunnel: Tunnel {
      if is_critical(contents, tunnel, place) { bottlenecks.first_for(place) is not none }
    }
  } by {
    prove bottlenecks.names(tunnel, place)
  }
}

// Routes

spec fn are_directions_for(
  survey: Survey,
  legs: [Leg],
  critical_tunnels: Set<Tunnel>,
  route: [Direction],
) -> Bool {
  route.size == legs.size and every i in 0..legs.size {
    (leg, direction) = (legs[i], route[i])
    survey.tunnel_names.get(leg.tunnel) == direction.tunnel
      and survey.places.get(leg.to) is some(site)
      and site.name == direction.to
      and (direction.mark == :closed) == not leg.is_open
      and (direction.mark == :critical) == (leg.is_open and critical_tunnels.has(leg.tunnel))
  }
}

spec fn are_critical(contents: Contents, tunnels: Set<Tunnel>, start: Place) -> Bool {
  every tunnel: Tunnel { tunnels.has(tunnel) == is_critical(contents, tunnel, start) }
}

proof fn directions_lead_out(
  contents: Contents,
  survey: Survey,
  start: Place,
  legs: [Leg],
  critical_tunnels: Set<Tunnel>,
  route: [Direction],
) {
  require survey.describes(contents), are_critical(contents, critical_tunnels, start)
  require routing.leads_out(survey, start, legs),
    are_directions_for(survey, legs, critical_tunnels, route)
  claim leads_out(contents, start, route)

  prove every leg in legs { leg.is_open or not is_critical(contents, leg.tunnel, start) } by {
    if not leg.is_open {
      mine.ways_out_stay(contents, meaning.with_closed(contents, leg.tunnel), start)
    }
  }

  prove every i in 0..=legs.size {
    place_after(contents, start, route, i) == routing.place_after(start, legs, i)
  }
}

// Closing a tunnel that an open route doesn't use leaves a way out from each place on it.
proof fn unused_tunnel_does_not_trap(
  contents: Contents,
  survey: Survey,
  start: Place,
  legs: [Leg],
  tunnel: Tunnel,
  done: Int,
) {
  require survey.describes(contents), routing.leads_out(survey, start, legs), 0 <= done <= legs.size
  require every leg in legs { leg.is_open and leg.tunnel != tunnel }

  spec (usable, at) =
    (meaning.with_closed(contents, tunnel), routing.place_after(start, legs, done))
  claim meaning.has_way_out(usable, at)

  decreases legs.size - done

  if done == legs.size {
    critical.exit_has_way_out(usable, at)
  } else {
    unused_tunnel_does_not_trap(contents, survey, start, legs, tunnel, done + 1)
    critical.leg_shares_way_out(usable, at, legs[done])
  }
}

proof fn one_way_is_right(
  contents: Contents,
  survey: Survey,
  start: Place,
  legs: [Leg],
  critical_tunnels: Set<Tunnel>,
  route: Route,
) {
  require survey.describes(contents), are_critical(contents, critical_tunnels, start)
  require routing.leads_out(survey, start, legs),
    are_directions_for(survey, legs, critical_tunnels, route)
  require not critical_tunnels.is_empty(), every leg in legs { leg.is_open }
  claim is_escape(contents, start, :one_way_out(route))

  directions_lead_out(contents, survey, start, legs, critical_tunnels, route)
  prove critical_tunnels.has(critical_tunnels.keys()[0])
  prove is_critical(contents, critical_tunnels.keys()[0], start)
  prove every tunnel: Tunnel {
    if is_critical(contents, tunnel, start) {
      any i in 0..legs.size { legs[i].tunnel == tunnel }
    }
  } by {
    if every leg in legs { leg.tunnel != tunnel } {
      unused_tunnel_does_not_trap(contents, survey, start, legs, tunnel, 0)
    }
  }
}
