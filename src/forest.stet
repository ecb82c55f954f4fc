// A spanning tree for each region of the mine, kept up to date as tunnels open and close.
//
// A region's tour is a round trip of its tree. It has one stop at each place, and two for each
// tunnel of the tree, one in each direction. The other open tunnels are spares.
part proofs/forest

import ./index { End, Index }
import ./records { Place, State, Tunnel }
import ./specs/contents { Contents }
import ./specs/layout { Layout }
import ./specs/soundness { is_forest, is_parted_at, is_sound, sets_open, sets_state }
import ./specs/spanning_trees { Cut, Splice }
import ./tours { Tally, Tour }

pub type Opening = joined | already_joined
pub type Closing = was_spare | replaced(by: Tunnel) | split

// The result is only good until the next change.
pub fn region_of(edit index: Index, place: Place) -> Tour { index.tour_of(:place(place)) }

pub fn are_connected(edit index: Index, first: Place, second: Place) -> Bool {
  spec mine = old index.contents
  claim if index.agrees { old index.agrees }
  claim if succeeds
      and index.agrees
      and is_sound(mine)
      and mine.has_place(first)
      and mine.has_place(second) {
    result == mine.are_joined(first, second)
  } by {
    soundness.regions_are_exact(mine, first, second)
  }

  region_of(edit index, first) == region_of(edit index, second)
}

// Returns the end that's in the smaller region, and then the other.
fn ends_by_size(edit index: Index, tunnel: Tunnel) -> (End, End) {
  claim if index.agrees { old index.agrees }
  claim if succeeds {
    result.1.tunnel == tunnel and result.0 == result.1.opposite()
  }

  (first, second) = (End.first(tunnel), End.second(tunnel))
  if region_size(edit index, first) <= region_size(edit index, second) {
    (first, second)
  } else {
    (second, first)
  }
}

fn region_size(edit index: Index, end: End) -> u32 {
  index.total(region_of(edit index, index.place_at(end))).places
}

fn join_three(edit index: Index, first: Tour?, second: Tour?, third: Tour?) -> Tour? {
  spec was = old index.contents
  claim if index.agrees { old index.agrees }
  claim if succeeds and index.has_agreed(was) and was.layout.can_join_three(first, second, third) {
    index.has_only_new_tours(was)
      and was.layout.has_joined_three(index.contents.layout, first, second, third, result)
  }

  index.join(index.join(first, second), third)
}

// Returns a tour that goes through the tunnel, round the tour of `inside` from there, and back.
fn make_detour(edit index: Index, way_in: End, inside: Place) -> Tour? {
  spec was = old index.contents
  claim if index.agrees { old index.agrees }
  claim if succeeds
      and index.has_agreed(was)
      and was.has_tunnel(way_in.tunnel)
      and spanning_trees.can_detour(was.layout, way_in, inside) {
    index.has_only_new_tours(was)
      and spanning_trees.is_detour(was.layout, index.contents.layout, way_in, inside, result)
  }

  (before, rest) = index.split_before(inside)
  (first, last) = (index.single(way_in), index.single(way_in.opposite()))
  index.join(join_three(edit index, first, rest, before), last)
}

fn insert_before(edit index: Index, place: Place, detour: Tour?) {
  spec was = old index.contents
  claim if index.agrees { old index.agrees }
  claim if succeeds
      and index.has_agreed(was)
      and spanning_trees.can_insert(was.layout, place, detour) {
    index.has_only_new_tours(was)
      and spanning_trees.is_inserted(was.layout, index.contents.layout, place, detour)
  }

  (before, rest) = index.split_before(place)
  _ = join_three(edit index, before, detour, rest)
}

// Joins two regions. It's the smaller one that becomes a detour.
fn link(edit index: Index, tunnel: Tunnel) {
  spec was = old index.contents
  claim if index.agrees { old index.agrees }
  claim if succeeds and index.agrees and is_parted_at(was, tunnel) {
    is_sound(index.contents) and sets_state(was, index.contents, tunnel, :in_tree)
  }

  (inner, outer) = ends_by_size(edit index, tunnel)
  (inside, outside) = (index.place_at(inner), index.place_at(outer))
  detour = make_detour(edit index, outer, inside)
  spec between = index.contents.layout
  insert_before(edit index, outside, detour)
  index.set_state(tunnel, :in_tree)

  proof if index.agrees and is_parted_at(was, tunnel) {
    parts_can_be_spliced(was, outer)
    layout = index.contents.layout
    Splice {
      before: was.layout,
      after: layout,
      way_in: outer,
      inside,
      outside,
    }.is_done_by_inserting(between, detour)

    linking_is_sound(was, outer, layout)
  }
}

// Removes a tunnel's stops. What lay between them becomes a tour of its own.
fn remove_stops(edit index: Index, tunnel: Tunnel) {
  spec was = old index.contents
  claim if index.agrees { old index.agrees }
  claim if succeeds and index.has_agreed(was) and spanning_trees.can_cut(was.layout, tunnel) {
    index.has_only_new_tours(was)
      and Cut { before: was.layout, after: index.contents.layout, tunnel }.is_done()
  }

  (first, second) = (End.first(tunnel), End.second(tunnel))
  (before, after) = index.split_around(first)
  is_second_later = after == index.tour_of(:end(second))
  (left, right) = index.split_around(second)
  (head, _between, tail) = if is_second_later {
    (before, left, right)
  } else {
    (left, right, after)
  }

  _rest = index.join(head, tail)

  proof if index.has_agreed(was) and spanning_trees.can_cut(was.layout, tunnel) {
    was.layout.tells_apart(:end(first), :end(second))
    prove is_second_later == was.layout.precedes(:end(first), :end(second))
    Cut { before: was.layout, after: index.contents.layout, tunnel }.is_done_by_moving(
      _between, _rest,
    )
  }
}

// Takes a tunnel out of its tree.
fn cut(edit index: Index, tunnel: Tunnel) {
  spec was = old index.contents
  claim if index.agrees { old index.agrees }
  claim if succeeds and index.agrees and is_sound(was) and was.state(tunnel) == :in_tree {
    is_parted_at(index.contents, tunnel) and sets_state(was, index.contents, tunnel, :closed)
  }

  remove_stops(edit index, tunnel)
  index.set_state(tunnel, :closed)
  proof if index.agrees and is_sound(was) and was.state(tunnel) == :in_tree {
    tree_can_be_cut(was, tunnel)
    cutting_parts_a_region(was, tunnel, index.contents.layout)
  }
}

fn list_spare_end(edit index: Index, end: End) {
  spec was = old index.contents
  spec place = was.place_at(end)
  claim if index.agrees { old index.agrees }
  claim if succeeds
      and index.agrees
      and is_listable(was, end)
      and not was.spares_at(place).has(end) {
    relists(was, index.contents, end, true)
  }

  index.add_to_spares(end)
  index.retally(index.place_at(end), tally => Tally { ..tally, spare_ends: tally.spare_ends + 1 })
}

fn unlist_spare_end(edit index: Index, end: End) {
  spec was = old index.contents
  spec place = was.place_at(end)
  claim if index.agrees { old index.agrees }
  claim if succeeds and index.agrees and is_listable(was, end) and was.spares_at(place).has(end) {
    relists(was, index.contents, end, false)
  }

  index.remove_from_spares(end)
  index.retally(index.place_at(end), tally => Tally { ..tally, spare_ends: tally.spare_ends - 1 })
}

fn add_spare(edit index: Index, tunnel: Tunnel) {
  spec was = old index.contents
  claim if index.agrees { old index.agrees }
  claim if succeeds
      and index.agrees
      and is_forest(was)
      and was.has_tunnel(tunnel)
      and was.state(tunnel) == :closed {
    moves_spare(was, index.contents, tunnel, :spare)
  }

  list_spare_end(edit index, End.first(tunnel))
  list_spare_end(edit index, End.second(tunnel))
  index.set_state(tunnel, :spare)
}

fn remove_spare(edit index: Index, tunnel: Tunnel) {
  spec was = old index.contents
  claim if index.agrees { old index.agrees }
  claim if succeeds and index.agrees and is_forest(was) and was.state(tunnel) == :spare {
    moves_spare(was, index.contents, tunnel, :closed)
  }

  unlist_spare_end(edit index, End.first(tunnel))
  unlist_spare_end(edit index, End.second(tunnel))
  index.set_state(tunnel, :closed)
}

fn leads_out(edit index: Index, end: End, side: Tour) -> Bool {
  spec mine = old index.contents
  claim if index.agrees { old index.agrees }
  claim if succeeds
      and index.agrees
      and soundness.has_records(mine)
      and mine.has_tunnel(end.tunnel) {
    result == (mine.region(mine.place_at(end.opposite())) != side)
  }

  region_of(edit index, index.place_at(end.opposite())) != side
}

// Exactly one of the tunnel's two places is on this side.
spec fn leaves(mine: Contents, tunnel: Tunnel, side: Tour) -> Bool {
  (mine.region(mine.place_at(End.first(tunnel))) == side)
    != (mine.region(mine.place_at(End.second(tunnel))) == side)
}

// Looks for a spare tunnel that leads out of one side of a cut. Both ends of a spare were in one
// region before the cut, so it can only lead to the other side.
fn find_replacement(edit index: Index, side: Tour, spare_ends: u32) -> Tunnel? {
  spec mine = old index.contents

  // It only gives up after as many tries as the side has spare ends, none of which led out.
  claim if succeeds and result is none {
    leads_out.calls.size == spare_ends and not leads_out returned true
  }

  claim if index.agrees { old index.agrees }

  // It finds a spare that leads out, unless there's none.
  claim if succeeds and index.agrees and can_search(mine, side) {
    match result {
      some(found) => mine.state(found) == :spare and leaves(mine, found, side)
      none => every tunnel: Tunnel {
        mine.state(tunnel) != :spare or not leaves(mine, tunnel, side)
      }
    }
  }

  var scan = index.scan(side, :spare_ends), ruled_out = 0
  spec var last_visited: Place? = none
  while index.next_place(edit scan) is some(place) {
    invariant if index.agrees { old index.agrees }
    invariant scan.visited == last_visited
    invariant if index.agrees and can_search(mine, side) { has_searched(mine, side, scan.visited) }

    var next = index.first_spare(place)
    spec ends = mine.spares_at(place)
    spec agreed = index.agrees
    spec var tried = 0
    while next is some(end) {
      invariant if index.agrees { agreed }
      invariant if index.agrees and can_search(mine, side) {
        0 <= tried <= ends.size
          and next == ends.get(tried)
          and every i in 0..tried { not leaves(mine, ends[i].tunnel, side) }
      }

      if leads_out(edit index, end, side) { return end.tunnel }
      ruled_out += 1
      spec tried += 1
      next = index.next_spare(end)
    }

    proof if index.agrees and can_search(mine, side) {
      search_moves_on(mine, side, last_visited, place)
    }

    spec last_visited = place
  }

  if ruled_out != spare_ends { panic("a tour's total counts every spare end in its lists") }
  none
}

// Searches the smaller side of a cut, and returns the spare that now takes the tunnel's place.
fn mend(edit index: Index, tunnel: Tunnel) -> Tunnel? {
  spec was = old index.contents
  claim if index.agrees { old index.agrees }
  claim if succeeds and index.agrees and is_parted_at(was, tunnel) {
    is_sound(index.contents)
      and sets_open(was, index.contents, tunnel, false)
      and (result is none) == not index.contents.joins_ends_of(tunnel)
  }

  (smaller, _) = ends_by_size(edit index, tunnel)
  side = region_of(edit index, index.place_at(smaller))
  spare_ends = index.total(side).spare_ends
  found = find_replacement(edit index, side, spare_ends)
  proof if index.agrees and is_parted_at(was, tunnel) {
    parts_can_be_searched(was, smaller, side)
    if found is none { split_is_sound(was, smaller, side) }
  }

  replacement = try found
  remove_spare(edit index, replacement)
  spec without_it = index.contents
  link(edit index, replacement)
  proof if index.agrees and is_parted_at(was, tunnel) {
    replacement_can_be_linked(was, without_it, smaller, side, replacement)
    replacement_joins_the_parts(was, index.contents, smaller, side, replacement)
  }

  replacement
}

// The tunnel has to be closed.
pub fn open(edit index: Index, tunnel: Tunnel) -> Opening {
  spec was = old index.contents
  claim if index.agrees { old index.agrees }
  claim if succeeds and index.agrees and is_sound(was) and was.has_tunnel(tunnel) {
    is_sound(index.contents)
      and sets_open(was, index.contents, tunnel, true)
      and (result is :joined) == not was.joins_ends_of(tunnel)
  }

  if index.state_of(tunnel) != :closed { panic("only a closed tunnel is opened") }
  (from, to) = index.places_of(tunnel)
  is_spare = are_connected(edit index, from, to)
  proof if index.agrees and is_sound(was) and was.has_tunnel(tunnel) {
    closed_tunnel_can_open(was, tunnel)
  }

  if is_spare {
    add_spare(edit index, tunnel)
    proof if index.agrees and is_sound(was) and was.has_tunnel(tunnel) {
      spare_inside_is_sound(was, index.contents, tunnel, :spare)
    }

    :already_joined
  } else {
    link(edit index, tunnel)
    :joined
  }
}

// The tunnel has to be open.
pub fn close(edit index: Index, tunnel: Tunnel) -> Closing {
  spec was = old index.contents
  claim if index.agrees { old index.agrees }

  // A region is declared split exactly when no route of open tunnels is left between its sides.
  claim if succeeds and index.agrees and is_sound(was) and was.has_tunnel(tunnel) {
    is_sound(index.contents)
      and sets_open(was, index.contents, tunnel, false)
      and (result is :split) == not index.contents.joins_ends_of(tunnel)
  }

  // A region is only declared split once the search has come up empty.
  claim if succeeds and result is :split { find_replacement returned none }

  // No cut is left without a finished search.
  claim if succeeds {
    after cut(_, _) returned _ { find_replacement returned _ }
  }

  match index.state_of(tunnel) {
    :closed => panic("only an open tunnel is closed")
    :spare => {
      remove_spare(edit index, tunnel)
      proof if index.agrees and is_sound(was) and was.has_tunnel(tunnel) {
        spare_inside_is_sound(was, index.contents, tunnel, :closed)
      }

      :was_spare
    }
    :in_tree => {
      cut(edit index, tunnel)
      replacement = mend(edit index, tunnel) else return :split
      :replaced(replacement)
    }
  }
}
