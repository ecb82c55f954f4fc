import ./model { random_mine }

test "a tunnel is critical for the places that closing it would leave with no way out" (
  seed: u64,
  size: u8,
) {
  var (index, model) = random_mine(seed, 2 + size % 14)
  survey = Survey.of(edit index)
  found = find(survey)
  var areas = Map<Text, Int>()
  for place, site in survey.places {
    expect site.kind == :exit or found.is_cut_off(place) == not model.has_way_out(site.name)

    critical = model.critical_for(site.name)
    expect found.all_for(place).map(tunnel => copy survey.tunnel_names[tunnel]).sorted() == critical
    if site.kind == :area {
      for tunnel in critical { areas.increment(tunnel) }
    }
  }

  counts = found.count_areas(survey).map((tunnel, n) => (copy survey.tunnel_names[tunnel], n))
  expect Map.of_pairs(counts) == areas
}
