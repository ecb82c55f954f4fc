// Why the regions and their totals give the right answers, and the right areas for each report.
part of mine

proof fn exit_totals_are_exact(mine: Contents, place: Place, tour: Tour, total: Tally) {
  require is_in_order(mine), mine.has_place(place)
  claim if mine.region(place) == tour and mine.explains_answer(:total(tour, total)) {
    (total.exits > 0) == has_way_out(mine, place)
  }

  region_is_exact(mine, place)
  unfold has_way_out(mine, place)
}

// Walking a region

// The names are those of the region's work areas, as far as the one that was visited last.
spec fn has_listed(mine: Contents, region: Tour, visited: Place?, names: [Text]) -> Bool {
  lists(names, name => {
    meaning.area_named(mine, name) is some(area)
      and mine.region(area) == region
      and mine.progress(area) <= mine.progress(visited)
  })
}

spec fn is_area_around(mine: Contents, place: Place, name: Text) -> Bool {
  meaning.area_named(mine, name) is some(area) and mine.are_joined(place, area)
}

proof fn region_is_exact(mine: Contents, place: Place) {
  require soundness.is_sound(mine), mine.has_place(place)
  claim every other: Place {
    mine.are_joined(place, other) == (mine.region(place) == mine.region(other))
  } by {
    soundness.regions_are_exact(mine, place, other)
  }
}

// Opening and closing

// The place has no way out, and would have one through this tunnel.
spec fn depends_on(mine: Contents, tunnel: Tunnel, place: Place) -> Bool {
  (from, to) = (mine.place_at(End.first(tunnel)), mine.place_at(End.second(tunnel)))
  (mine.are_joined(from, place) and not has_way_out(mine, from) and has_way_out(mine, to))
    or (mine.are_joined(to, place) and not has_way_out(mine, to) and has_way_out(mine, from))
}

spec fn is_area_depending_on(mine: Contents, tunnel: Tunnel, name: Text) -> Bool {
  meaning.area_named(mine, name) is some(area) and depends_on(mine, tunnel, area)
}

proof fn joined_places_share_ways_out(mine: Contents, first: Place, second: Place) {
  claim if mine.are_joined(first, second) { has_way_out(mine, first) == has_way_out(mine, second) }

  prove every exit: Place {
    if mine.are_joined(first, second) {
      mine.are_joined(first, exit) == mine.are_joined(second, exit)
    }
  } by {
    routes.joined_in_turn(mine.open_tunnels(), exit, first, second)
    routes.joined_both_ways(mine.open_tunnels(), exit, first)
    routes.joined_both_ways(mine.open_tunnels(), exit, second)
  }

  unfold has_way_out(mine, first)
  unfold has_way_out(mine, second)
}

// The two mines differ only in whether the tunnel is open.
spec fn differ_by(closed: Contents, opened: Contents, tunnel: Tunnel) -> Bool {
  closed.has_tunnel(tunnel)
    and not closed.is_open(tunnel)
    and soundness.sets_open(closed, opened, tunnel, true)
}

proof fn tunnel_adds_a_way_out(closed: Contents, opened: Contents, tunnel: Tunnel, place: Place) {
  require differ_by(closed, opened, tunnel)
  claim has_way_out(opened, place)
    == (has_way_out(closed, place) or depends_on(closed, tunnel, place))
  claim not (has_way_out(closed, place) and depends_on(closed, tunnel, place))

  (fewer, link) = (closed.open_tunnels(), closed.links[tunnel])
  prove every exit: Place {
    opened.are_joined(place, exit) == routes.are_joined_with(fewer, link, place, exit)
  } by {
    routes.one_more_link(fewer, opened.open_tunnels(), tunnel, link, place, exit)
  }

  routes.joined_both_ways(fewer, place, link.from)
  routes.joined_both_ways(fewer, place, link.to)
  joined_places_share_ways_out(closed, link.from, place)
  joined_places_share_ways_out(closed, link.to, place)
  prove every exit: Place {
    meaning.kind_of(opened, exit) == meaning.kind_of(closed, exit)
  }

  unfold has_way_out(opened, place)
  unfold has_way_out(closed, place)
  unfold has_way_out(closed, link.from)
  unfold has_way_out(closed, link.to)
}

// Opening the tunnel reconnects the areas that depend on it, and closing it cuts off the same ones.
proof fn tunnel_decides_its_areas(closed: Contents, opened: Contents, tunnel: Tunnel) {
  require differ_by(closed, opened, tunnel)
  claim every name: Text {
    depends = is_area_depending_on(closed, tunnel, name)
    meaning.has_exit(opened, name) == (meaning.has_exit(closed, name) or depends)
      and meaning.is_cut_off(closed, name) == (meaning.is_cut_off(opened, name) or depends)
      and not (depends and closed.joins_ends_of(tunnel))
  } by {
    if closed.places.get(name) is some(place) {
      tunnel_adds_a_way_out(closed, opened, tunnel, place)
    }

    joined_places_share_ways_out(closed, closed.links[tunnel].from, closed.links[tunnel].to)
  }
}
