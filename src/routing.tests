import ./edits { Edit, Name }
import ./index { Index }
import ./model { Model, Route, mine_after, random_mine }

fn named(survey: Survey, route: [Leg]) -> Route {
  route.map(leg => (copy survey.tunnel_names[leg.tunnel], copy survey.places[leg.to].name))
}

test "the best route is the first of all routes, in order of rank" (seed: u64, size: u8) {
  var (index, model) = random_mine(seed, 2 + size % 11)
  survey = Survey.of(edit index)
  for place, site in survey.places {
    if site.kind == :exit { continue }
    expect best_route(survey, place).map(route => named(survey, route))
      == model.routes_from(site.name).first()
  }
}

fn share_no_tunnel(first: Route, second: Route) -> Bool {
  first.all(((tunnel, _)) => second.all(((other, _)) => tunnel != other))
}

fn expect_best_pairs(edit index: Index, model: Model) {
  survey = Survey.of(edit index)
  for place, site in survey.places {
    routes = model.routes_from(site.name)
      .filter(route => route.all(((tunnel, _)) => model.tunnels[tunnel].is_open))
    var totals = List<Int>()
    for i, better in routes {
      for worse in routes[i + 1..] {
        if share_no_tunnel(better, worse) { totals.push(better.size + worse.size) }
      }
    }

    fewest = totals.min() else continue
    pair = best_pair(survey, place)
    (first, second) = (named(survey, pair.0), named(survey, pair.1))
    expect share_no_tunnel(first, second) and first.size + second.size == fewest
    expect routes.find(first) is some(i) and routes.find(second) is some(j) and i < j
  }
}

test "two ways out share no tunnel, and no other such pair has fewer" (seed: u64, size: u8) {
  var (index, model) = random_mine(seed, 2 + size % 11)
  expect_best_pairs(edit index, model)
}

// Random mines seldom need a detour that goes backward. Here the shortest route is a, b, c, d, and
// the only detours leave it at a and rejoin at c, leave at b and rejoin at d, or keep clear of it.
test "a pair leaves out part of the shortest route whenever that makes it shorter" {
  (middle, bypass) = (each(1..=3), each(4..=12))
  var edits = [Edit.place(:exit, "d")] + ["a", "b", "c"].map(name => Edit.place(:area, name))
  for (from, to, length) in [
    ("a", "b", 1),
    ("b", "c", middle),
    ("c", "d", 1),
    ("a", "c", middle + 2),
    ("b", "d", middle + 2),
    ("a", "d", bypass),
  ] {
    var at: Name = from
    for i in 1..=length {
      next: Name = if i == length { to } else { "{from}{to}{i}" }
      if i < length { edits.push(:place(:junction, next)) }
      edits.push(:tunnel("{from}{to}{i}", at, next))
      at = next
    }
  }

  var (index, model) = mine_after(edits)
  expect_best_pairs(edit index, model)
}
