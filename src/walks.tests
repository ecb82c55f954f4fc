import ./model { Route, random_mine }

fn named(survey: Survey, route: [Leg]) -> Route {
  route.map(leg => (copy survey.tunnels[leg.tunnel].name, copy survey.places[leg.to].name))
}

test "the best route is the first of all routes, in order of rank" (seed: u64, size: u8) {
  var (index, model) = random_mine(seed, 2 + size % 11)
  survey = Survey.of(edit index)
  for place, site in survey.places {
    if site.kind == :exit { continue }
    expect best_route(survey, place).map(route => named(survey, route))
      == model.routes_from(site.name).first()
  }
}
