// Why each of the forest's steps keeps the rules in specs/soundness.stet.
part of forest

import ../specs/reachability

spec fn with_tours(contents: Contents, layout: Layout, tunnel: Tunnel, state: State) -> Contents {
  Contents { ..contents, layout, states: contents.states.with_entry(tunnel, state) }
}

proof fn parts_can_be_spliced(was: Contents, way_in: End) {
  require is_parted_at(was, way_in.tunnel)
  claim not was.is_misused, was.has_tunnel(way_in.tunnel)
  claim spanning_trees.can_splice(
    was.layout,
    way_in,
    was.place_at(way_in.opposite()),
    was.place_at(way_in),
  )
}

proof fn tree_can_be_cut(was: Contents, tunnel: Tunnel) {
  require is_sound(was), was.state(tunnel) == :in_tree
  claim not was.is_misused, was.has_tunnel(tunnel), spanning_trees.can_cut(was.layout, tunnel)
}

proof fn linking_is_sound(was: Contents, way_in: End, layout: Layout) {
  spec (inside, outside) = (was.place_at(way_in.opposite()), was.place_at(way_in))
  spec splice = Splice { before: was.layout, after: layout, way_in, inside, outside }

  require is_parted_at(was, way_in.tunnel), splice.is_done()

  spec now = with_tours(was, layout, way_in.tunnel, :in_tree)
  claim is_sound(now)

  splice.adds_a_link(soundness.tree(was), soundness.tree(now))
  prove soundness.has_records(now)
  prove soundness.lists_spares(now)
}

proof fn cutting_parts_a_region(was: Contents, tunnel: Tunnel, layout: Layout) {
  spec cut = Cut { before: was.layout, after: layout, tunnel }

  require is_sound(was), was.state(tunnel) == :in_tree, cut.is_done()

  spec now = with_tours(was, layout, tunnel, :closed)
  claim is_parted_at(now, tunnel)

  removed = was.links[tunnel]
  cut.removes_a_link(soundness.tree(was), soundness.tree(now), removed)
  prove soundness.has_records(now)
  prove soundness.lists_spares(now)
  prove every other, link in now.links {
    if now.state(other) == :spare and not soundness.is_inside_a_region(now, other) {
      soundness.is_beside(now, tunnel, link.from) and soundness.is_beside(now, tunnel, link.to)
    }
  } by {
    cut.makes_two_tours(soundness.tree(was), removed, link.from, link.to)
  }
}

// Spares

spec fn is_listable(contents: Contents, end: End) -> Bool {
  place = contents.place_at(end)
  not contents.is_misused
    and contents.has_tunnel(end.tunnel)
    and contents.has_place(place)
    and contents.layout.has(:place(place))
}

// The end has joined or left its place's list, and the place's tally has kept up.
spec fn relists(was: Contents, now: Contents, end: End, is_listed: Bool) -> Bool {
  identical(now, Contents { ..was, spares: now.spares, tallies: now.tallies })
    and soundness.keeps_records(was, now)
    and every place: Place {
      now.tally(place).spare_ends - now.spares_at(place).size
          >= was.tally(place).spare_ends - was.spares_at(place).size
        and every other: End {
          now.spares_at(place).has(other)
            == if other == end and place == was.place_at(end) {
              is_listed
            } else {
              was.spares_at(place).has(other)
            }
        }
    }
}

// The tunnel has become a spare or stopped being one, and the tours are as they were.
spec fn moves_spare(was: Contents, now: Contents, tunnel: Tunnel, state: State) -> Bool {
  not now.is_misused
    and identical(now.layout, was.layout)
    and sets_state(was, now, tunnel, state)
    and soundness.lists_spares(now)
}

proof fn spares_leave_the_forest(was: Contents, now: Contents, tunnel: Tunnel, state: State) {
  require is_forest(was), was.has_tunnel(tunnel), moves_spare(was, now, tunnel, state)
  require was.state(tunnel) != :in_tree, state != :in_tree
  claim is_forest(now)

  spanning_trees.same_links_have_same_tours(was.layout, soundness.tree(was), soundness.tree(now))
}

proof fn spare_inside_is_sound(was: Contents, now: Contents, tunnel: Tunnel, state: State) {
  require is_sound(was), was.has_tunnel(tunnel)
  claim is_forest(was)
  claim if moves_spare(was, now, tunnel, state)
      and state != :in_tree
      and (was.state(tunnel) == :spare
        or (was.state(tunnel) == :closed and soundness.is_inside_a_region(was, tunnel))) {
    is_sound(now) and now.joins_ends_of(tunnel)
  } by {
    spares_leave_the_forest(was, now, tunnel, state)
    soundness.regions_are_exact(
      now,
      now.place_at(End.first(tunnel)),
      now.place_at(End.second(tunnel)),
    )
  }
}

proof fn closed_tunnel_can_open(was: Contents, tunnel: Tunnel) {
  require is_sound(was), was.has_tunnel(tunnel)
  claim is_forest(was), was.joins_ends_of(tunnel) == soundness.is_inside_a_region(was, tunnel)
  claim if was.state(tunnel) == :closed and not was.joins_ends_of(tunnel) {
    is_parted_at(was, tunnel)
  }

  soundness.regions_are_exact(
    was,
    was.place_at(End.first(tunnel)),
    was.place_at(End.second(tunnel)),
  )
}

// Searching

spec fn can_search(mine: Contents, side: Tour) -> Bool {
  soundness.has_records(mine)
    and soundness.lists_spares(mine)
    and mine.layout.is_well_formed()
    and mine.layout.size(side) > 0
}

// No spare leads out from this side's places, as far as the one that was visited last.
spec fn has_searched(mine: Contents, side: Tour, visited: Place?) -> Bool {
  every place: Place {
    if mine.region(place) == side and mine.progress(place) <= mine.progress(visited) {
      every end in mine.spares_at(place) { not leaves(mine, end.tunnel, side) }
    }
  }
}

proof fn search_moves_on(mine: Contents, side: Tour, visited: Place?, place: Place) {
  require can_search(mine, side), has_searched(mine, side, visited)
  require mine.explains_answer(:next_place(side, :spare_ends, visited, place))
  require every end in mine.spares_at(place) { not leaves(mine, end.tunnel, side) }
  claim has_searched(mine, side, place)
}

proof fn parts_can_be_searched(was: Contents, end: End, side: Tour) {
  require is_parted_at(was, end.tunnel)
  claim is_forest(was),
    was.has_tunnel(end.tunnel),
    was.has_place(was.place_at(end)),
    not was.is_open(end.tunnel)
  claim if was.region(was.place_at(end)) == side { can_search(was, side) }
}

// A spare that doesn't leave the side that was searched doesn't leave the other one either.
proof fn split_is_sound(was: Contents, end: End, side: Tour) {
  require is_parted_at(was, end.tunnel), was.region(was.place_at(end)) == side
  require every tunnel: Tunnel { was.state(tunnel) != :spare or not leaves(was, tunnel, side) }
  claim is_sound(was), not was.joins_ends_of(end.tunnel)

  closed_tunnel_can_open(was, end.tunnel)
}

spec fn can_replace(was: Contents, end: End, side: Tour, spare: Tunnel) -> Bool {
  is_parted_at(was, end.tunnel)
    and was.region(was.place_at(end)) == side
    and was.state(spare) == :spare
    and leaves(was, spare, side)
}

proof fn replacement_can_be_linked(
  was: Contents,
  now: Contents,
  end: End,
  side: Tour,
  spare: Tunnel,
) {
  require can_replace(was, end, side, spare), moves_spare(was, now, spare, :closed)
  claim is_parted_at(now, spare)

  unfold is_parted_at(was, end.tunnel)
  spares_leave_the_forest(was, now, spare, :closed)
  prove was.links.get(spare) is some(link)
    and soundness.is_beside(was, end.tunnel, link.from)
    and soundness.is_beside(was, end.tunnel, link.to)
}

proof fn replacement_joins_the_parts(
  was: Contents,
  now: Contents,
  end: End,
  side: Tour,
  spare: Tunnel,
) {
  require can_replace(was, end, side, spare), is_sound(now), sets_state(was, now, spare, :in_tree)
  claim now.joins_ends_of(end.tunnel)

  unfold is_parted_at(was, end.tunnel)
  (tree, open_tunnels) = (soundness.tree(was), now.open_tunnels())
  (cut, link) = (was.links[end.tunnel], was.links[spare])
  prove open_tunnels.get(spare) == link
  prove soundness.is_beside(was, end.tunnel, link.from),
    soundness.is_beside(was, end.tunnel, link.to)
  (near, far) = if was.region(link.from) == was.region(cut.from) {
    (link.from, link.to)
  } else {
    (link.to, link.from)
  }

  spanning_trees.tours_are_exact(was.layout, tree, cut.from, near)
  spanning_trees.tours_are_exact(was.layout, tree, far, cut.to)
  reachability.more_links_join_more(tree, open_tunnels, cut.from, near)
  reachability.more_links_join_more(tree, open_tunnels, far, cut.to)
  reachability.links_are_two_way(open_tunnels, cut.from)
  reachability.joined_in_turn(open_tunnels, cut.from, far, cut.to)
}
