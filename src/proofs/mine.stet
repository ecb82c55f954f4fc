// Why the regions and their totals give the right answers, and the right areas for each report.
part of mine

proof fn exit_totals_are_exact(mine: Contents, place: Place, tour: Tour, total: Tally) {
  require is_in_order(mine), mine.has_place(place)
  claim if mine.region(place) == tour and mine.explains_answer(:total(tour, total)) {
    (total.exits > 0) == has_way_out(mine, place)
  }

  region_is_exact(mine, place)
}

// Scanning a region

// The names are those of the region's work areas, as far as the one that was visited last.
spec fn has_listed(mine: Contents, region: Tour, visited: Place?, names: [Text]) -> Bool {
  lists(names, name => {
    meaning.area_named(mine, name) is some(area)
      and mine.region(area) == region
      and mine.progress(area) <= mine.progress(visited)
  })
}

spec fn is_area_around(mine: Contents, place: Place, name: Text) -> Bool {
  meaning.area_named(mine, name) is some(area) and mine.are_joined(place, area)
}

proof fn region_is_exact(mine: Contents, place: Place) {
  require soundness.is_sound(mine), mine.has_place(place)
  claim every other: Place {
    mine.are_joined(place, other) == (mine.region(place) == mine.region(other))
  } by {
    soundness.regions_are_exact(mine, place, other)
  }
}

// Opening and closing

// The place has no way out, and would have one through this tunnel.
spec fn depends_on(mine: Contents, tunnel: Tunnel, place: Place) -> Bool {
  (from, to) = (mine.place_at(End.first(tunnel)), mine.place_at(End.second(tunnel)))
  (mine.are_joined(from, place) and not has_way_out(mine, from) and has_way_out(mine, to))
    or (mine.are_joined(to, place) and not has_way_out(mine, to) and has_way_out(mine, from))
}

spec fn is_area_depending_on(mine: Contents, tunnel: Tunnel, name: Text) -> Bool {
  meaning.area_named(mine, name) is some(area) and depends_on(mine, tunnel, area)
}

pub proof fn joined_places_share_ways_out(mine: Contents, first: Place, second: Place) {
  claim if mine.are_joined(first, second) { has_way_out(mine, first) == has_way_out(mine, second) }

  prove every exit: Place {
    if mine.are_joined(first, second) {
      mine.are_joined(first, exit) == mine.are_joined(second, exit)
    }
  } by {
    reachability.joined_in_turn(mine.open_tunnels(), exit, first, second)
    reachability.joined_both_ways(mine.open_tunnels(), exit, first)
  }
}

// The two mines differ only in whether the tunnel is open.
spec fn differ_by(closed: Contents, opened: Contents, tunnel: Tunnel) -> Bool {
  closed.has_tunnel(tunnel)
    and not closed.is_open(tunnel)
    and soundness.sets_open(closed, opened, tunnel, true)
}

proof fn tunnel_adds_a_way_out(closed: Contents, opened: Contents, tunnel: Tunnel, place: Place) {
  require differ_by(closed, opened, tunnel)
  claim has_way_out(opened, place)
    == (has_way_out(closed, place) or depends_on(closed, tunnel, place))
  claim not (has_way_out(closed, place) and depends_on(closed, tunnel, place))

  (fewer, link) = (closed.open_tunnels(), closed.links[tunnel])
  prove every exit: Place {
    opened.are_joined(place, exit) == reachability.are_joined_with(fewer, link, place, exit)
  } by {
    reachability.one_more_link(fewer, opened.open_tunnels(), tunnel, link, place, exit)
  }

  reachability.joined_both_ways(fewer, place, link.from)
  reachability.joined_both_ways(fewer, place, link.to)
  joined_places_share_ways_out(closed, link.from, place)
  joined_places_share_ways_out(closed, link.to, place)
  prove every exit: Place {
    meaning.kind_of(opened, exit) == meaning.kind_of(closed, exit)
  }

  unfold has_way_out(closed, place)
  unfold has_way_out(closed, link.from)
  unfold has_way_out(closed, link.to)
}

// Opening the tunnel reconnects the areas that depend on it, and closing it cuts off the same ones.
proof fn tunnel_decides_its_areas(closed: Contents, opened: Contents, tunnel: Tunnel) {
  require differ_by(closed, opened, tunnel)
  claim every name: Text {
    depends = is_area_depending_on(closed, tunnel, name)
    meaning.has_exit(opened, name) == (meaning.has_exit(closed, name) or depends)
      and meaning.is_cut_off(closed, name) == (meaning.is_cut_off(opened, name) or depends)
      and not (depends and closed.joins_ends_of(tunnel))
  } by {
    if closed.places.get(name) is some(place) {
      tunnel_adds_a_way_out(closed, opened, tunnel, place)
    }

    joined_places_share_ways_out(closed, closed.links[tunnel].from, closed.links[tunnel].to)
  }
}

// Adding places and tunnels

spec fn has_same_areas(before: Contents, after: Contents) -> Bool {
  every name: Text {
    meaning.is_cut_off(after, name) == meaning.is_cut_off(before, name)
      and meaning.has_exit(after, name) == meaning.has_exit(before, name)
  }
}

pub proof fn ways_out_stay(before: Contents, after: Contents, place: Place) {
  spec (fewer, more) = (before.open_tunnels(), after.open_tunnels())

  require every tunnel: Tunnel { more.get(tunnel) == fewer.get(tunnel) }
  require every exit: Place {
    if before.are_joined(place, exit) {
      (meaning.kind_of(after, exit) == :exit) == (meaning.kind_of(before, exit) == :exit)
    }
  }

  claim has_way_out(after, place) == has_way_out(before, place)

  prove every exit: Place {
    after.are_joined(place, exit) == before.are_joined(place, exit)
  } by {
    reachability.more_links_join_more(fewer, more, place, exit)
    reachability.more_links_join_more(more, fewer, place, exit)
  }
}

proof fn closed_tunnel_changes_nothing(
  was: Contents,
  name: Text,
  tunnel: Tunnel,
  from: Place,
  to: Place,
) {
  require is_in_order(was),
    not was.tunnels.has(name),
    not was.has_tunnel(tunnel),
    was.has_place(from),
    was.has_place(to)

  spec now = was.after(:tunnel_added(name, tunnel, from, to))
  claim is_in_order(now), has_same_areas(was, now)

  unfold soundness.is_sound(was)
  spanning_trees.same_links_have_same_tours(was.layout, soundness.tree(was), soundness.tree(now))
  prove soundness.lists_spares(now) by {
    unfold soundness.lists_spares(was)
    unfold soundness.lists_spares(now)
  }

  prove soundness.is_sound(now) by { unfold soundness.is_sound(now) }
  prove every place: Place { has_way_out(now, place) == has_way_out(was, place) } by {
    ways_out_stay(was, now, place)
  }
}

proof fn junction_changes_nothing(was: Contents, name: Text, place: Place, tour: Tour) {
  require is_in_order(was),
    not was.places.has(name),
    was.explains_change(:place_added(name, place, tour))

  spec now = was.after(:place_added(name, place, tour))
  claim is_in_order(now), has_same_areas(was, now)

  unfold soundness.is_sound(was)
  spanning_trees.adds_a_place(was.layout, soundness.tree(was), place, tour)
  spanning_trees.same_links_have_same_tours(now.layout, soundness.tree(was), soundness.tree(now))
  prove soundness.lists_spares(now) by {
    unfold soundness.lists_spares(was)
    unfold soundness.lists_spares(now)
  }

  prove soundness.is_sound(now) by { unfold soundness.is_sound(now) }
  prove every other: Place { has_way_out(now, other) == has_way_out(was, other) } by {
    ways_out_stay(was, now, other)
  }
}

// Moving a tunnel

proof fn closed_tunnel_moves_freely(was: Contents, tunnel: Tunnel, from: Place, to: Place) {
  require is_in_order(was),
    was.has_tunnel(tunnel),
    not was.is_open(tunnel),
    was.has_place(from),
    was.has_place(to)

  spec now = was.after(:places_set(tunnel, from, to))
  claim identical(now, Contents {
    ..was,
    links: was.links.with_entry(tunnel, records.Link { from, to }),
  })

  claim is_in_order(now), has_same_areas(was, now)

  prove not now.is_misused
  spanning_trees.same_links_have_same_tours(was.layout, soundness.tree(was), soundness.tree(now))
  prove soundness.lists_spares(now)

  prove soundness.is_sound(now)
  prove every place: Place { has_way_out(now, place) == has_way_out(was, place) } by {
    ways_out_stay(was, now, place)
  }
}

// What a closing and then an opening do to an area is what just one of them did to it.
proof fn move_has_net_effect(
  was: Contents,
  closed: Contents,
  moved: Contents,
  now: Contents,
  tunnel: Tunnel,
  cut_off: [Text],
  reconnected: [Text],
) {
  require differ_by(closed, was, tunnel),
    has_same_areas(closed, moved),
    differ_by(moved, now, tunnel)
  require lists(
    cut_off,
    name => meaning.is_cut_off(closed, name) and not meaning.is_cut_off(was, name),
  )
  require lists(
    reconnected,
    name => meaning.has_exit(now, name) and meaning.is_cut_off(moved, name),
  )
  claim every name: Text {
    (is_lost, is_regained) = (cut_off.has(name), reconnected.has(name))
    (meaning.is_cut_off(now, name) and not meaning.is_cut_off(was, name))
        == (is_lost and not is_regained)
      and (meaning.has_exit(now, name) and meaning.is_cut_off(was, name))
        == (is_regained and not is_lost)
  }

  tunnel_decides_its_areas(closed, was, tunnel)
  tunnel_decides_its_areas(moved, now, tunnel)
}

// Changing a place's kind

spec fn with_kind(mine: Contents, place: Place, kind: Kind) -> Contents {
  tally = Tally {
    ..mine.tally(place),
    areas: u32(Int(kind == :area)),
    exits: u32(Int(kind == :exit)),
  }

  Contents { ..mine, tallies: mine.tallies.with_entry(place, tally) }
}

// Only the place's own region can gain or lose its way out.
proof fn kind_affects_one_region(was: Contents, place: Place, kind: Kind) {
  require is_in_order(was), was.has_place(place)

  spec now = with_kind(was, place, kind)
  claim is_in_order(now)
  claim if kind == :exit { has_way_out(now, place) }
  claim if kind != :exit and has_way_out(now, place) { has_way_out(was, place) }
  claim every other: Place {
    if now.are_joined(place, other) {
      has_way_out(was, other) == has_way_out(was, place)
        and has_way_out(now, other) == has_way_out(now, place)
    } else {
      other != place and has_way_out(now, other) == has_way_out(was, other)
    }
  } by {
    joined_places_share_ways_out(was, place, other)
    joined_places_share_ways_out(now, place, other)
    reachability.joined_both_ways(was.open_tunnels(), place, other)
    if not was.are_joined(place, other) { ways_out_stay(was, now, other) }
  }

  unfold soundness.is_sound(was)
  spanning_trees.same_links_have_same_tours(was.layout, soundness.tree(was), soundness.tree(now))
  prove soundness.lists_spares(now) by {
    unfold soundness.lists_spares(was)
    unfold soundness.lists_spares(now)
  }

  prove soundness.is_sound(now) by { unfold soundness.is_sound(now) }
  prove identical(now.open_tunnels(), was.open_tunnels())
  reachability.joined_to_itself(was.open_tunnels(), place)
  unfold has_way_out(now, place)
  unfold has_way_out(was, place)
}
