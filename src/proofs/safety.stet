// Why what's found in a survey is true of the mine, by name.
part of safety

spec fn is_listed_as(
  survey: Survey,
  bottlenecks: Bottlenecks,
  place: Place,
  area: AreaAtRisk,
) -> Bool {
  survey.places.get(place) is some(site)
    and site.kind == :area
    and site.name == area.name
    and bottlenecks.first_for(place) is some(leg)
    and survey.tunnel_names.get(leg.tunnel) == area.through
}

// The list has all of the work areas so far that have a critical tunnel, and no others.
spec fn has_listed(
  survey: Survey,
  bottlenecks: Bottlenecks,
  areas: [AreaAtRisk],
  is_done: fn(Place) -> Bool,
) -> Bool {
  every area in areas {
    any place, _ in survey.places { is_listed_as(survey, bottlenecks, place, area) }
  }
    and every place, site in survey.places {
      if is_done(place) and site.kind == :area and bottlenecks.first_for(place) is not none {
        any area in areas { area.name == site.name }
      }
    }
}

proof fn listed_areas_are_at_risk(
  contents: Contents,
  survey: Survey,
  bottlenecks: Bottlenecks,
  areas: [AreaAtRisk],
) {
  require is_known(contents, survey, bottlenecks), has_listed(survey, bottlenecks, areas, _ => true)
  claim are_at_risk(contents, areas)

  prove every place, _ in survey.places {
    if bottlenecks.first_for(place) is some(leg) { is_critical(contents, leg.tunnel, place) }
  } by {
    if bottlenecks.first_for(place) is some(leg) { prove bottlenecks.names(leg.tunnel, place) }
  }

  prove every place, _ in survey.places {
    every tunnel: Tunnel {
      if is_critical(contents, tunnel, place) { bottlenecks.first_for(place) is not none }
    }
  } by {
    prove bottlenecks.names(tunnel, place)
  }
}
