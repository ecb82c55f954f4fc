// A spanning tree for each region of the mine, kept up to date as tunnels open and close.
//
// A region's tour is a round trip of its tree. It has one stop at each place, and two for each
// tunnel of the tree, one in each direction. The other open tunnels are spares.
import ./pager { Pager }
import ./records { End, Place, Tunnel }
import ./tours { Tally, Tour }

pub type Opening = joined | already_joined
pub type Closing = was_spare | replaced(by: Tunnel) | split

// The new place is a region of its own.
pub fn add_place(edit pager: Pager, name: Str) -> Place {
  place = records.add_place(edit pager, name)
  _ = tours.single(edit pager, place.stop(), Tally { places: 1 })
  place
}

// The result is only good until the next change.
pub fn region_of(edit pager: Pager, place: Place) -> Tour {
  tours.tour_of(edit pager, place.stop())
}

pub fn are_connected(edit pager: Pager, first: Place, second: Place) -> Bool {
  region_of(edit pager, first) == region_of(edit pager, second)
}

// Returns the end that's in the smaller region, and then the other.
fn ends_by_size(edit pager: Pager, tunnel: Tunnel) -> (End, End) {
  (first, second) = tunnel.ends()
  if region_size(edit pager, first) <= region_size(edit pager, second) {
    (first, second)
  } else {
    (second, first)
  }
}

fn region_size(edit pager: Pager, end: End) -> u32 {
  tours.total(edit pager, region_of(edit pager, end.place(edit pager))).places
}

// Joins two regions. The larger one's tour gains a detour, which goes through the tunnel, round the
// smaller region and back.
fn link(edit pager: Pager, tunnel: Tunnel) {
  (inner, outer) = ends_by_size(edit pager, tunnel)
  (inner_before, inner_rest) = tours.split_before(edit pager, inner.place(edit pager).stop())
  way_in = tours.single(edit pager, outer.stop(), Tally {})
  way_back = tours.single(edit pager, inner.stop(), Tally {})
  var detour: Tour? = way_in
  for part in [inner_rest, inner_before, some(way_back)] {
    detour = tours.join(edit pager, detour, part)
  }

  (before, rest) = tours.split_before(edit pager, outer.place(edit pager).stop())
  _ = tours.join(edit pager, tours.join(edit pager, before, detour), rest)
  tunnel.set_state(edit pager, :in_tree)
}

// Takes a tunnel out of its tree. What lay between its two stops becomes a tour of its own.
fn cut(edit pager: Pager, tunnel: Tunnel) {
  (first, second) = tunnel.ends()
  (before, after) = tours.split_around(edit pager, first.stop())
  is_second_later = after == tours.tour_of(edit pager, second.stop())
  (left, right) = tours.split_around(edit pager, second.stop())
  (head, tail) = if is_second_later { (before, right) } else { (left, after) }
  _ = tours.join(edit pager, head, tail)
  tunnel.set_state(edit pager, :closed)
}

fn add_spare(edit pager: Pager, tunnel: Tunnel) {
  (first, second) = tunnel.ends()
  for end in [first, second] {
    end.add_to_spares(edit pager)
    stop = end.place(edit pager).stop()
    tours.retally(edit pager, stop, tally => Tally { ..tally, spare_ends: tally.spare_ends + 1 })
  }

  tunnel.set_state(edit pager, :spare)
}

fn remove_spare(edit pager: Pager, tunnel: Tunnel) {
  (first, second) = tunnel.ends()
  for end in [first, second] {
    end.remove_from_spares(edit pager)
    stop = end.place(edit pager).stop()
    tours.retally(edit pager, stop, tally => Tally { ..tally, spare_ends: tally.spare_ends - 1 })
  }

  tunnel.set_state(edit pager, :closed)
}

fn leads_out(edit pager: Pager, end: End, side: Tour) -> Bool {
  region_of(edit pager, end.opposite(edit pager).place(edit pager)) != side
}

// Looks for a spare tunnel that leads out of one side of a cut. Both ends of a spare were in one
// region before the cut, so it can only lead to the other side.
fn find_replacement(edit pager: Pager, side: Tour, spare_ends: u32) -> Tunnel? {
  // It only gives up after as many tries as the side has spare ends, none of which led out.
  claim if succeeds and result is none {
    leads_out.calls.size == spare_ends and not leads_out returned true
  }

  var walk = tours.walk(side, :spare_ends), ruled_out = 0
  while walk.next_stop(edit pager) is some(stop) {
    var next = records.place_at(stop).first_spare(edit pager)
    while next is some(end) {
      if leads_out(edit pager, end, side) { return end.tunnel(edit pager) }
      ruled_out += 1
      next = end.next_spare(edit pager)
    }
  }

  if ruled_out != spare_ends { panic("a tour's total counts every spare end in its lists") }
  none
}

// The tunnel has to be closed.
pub fn open(edit pager: Pager, tunnel: Tunnel) -> Opening {
  if tunnel.state(edit pager) != :closed { panic("only a closed tunnel is opened") }
  (from, to) = tunnel.places(edit pager)
  if are_connected(edit pager, from, to) {
    add_spare(edit pager, tunnel)
    :already_joined
  } else {
    link(edit pager, tunnel)
    :joined
  }
}

// The tunnel has to be open.
pub fn close(edit pager: Pager, tunnel: Tunnel) -> Closing {
  // A region is only declared split once the search has come up empty.
  claim if succeeds and result is :split { find_replacement returned none }

  // No cut is left without a finished search.
  claim if succeeds {
    after cut(_, _) returned _ { find_replacement returned _ }
  }

  match tunnel.state(edit pager) {
    :closed => panic("only an open tunnel is closed")
    :spare => {
      remove_spare(edit pager, tunnel)
      :was_spare
    }
    :in_tree => {
      cut(edit pager, tunnel)
      (smaller, _) = ends_by_size(edit pager, tunnel)
      side = region_of(edit pager, smaller.place(edit pager))
      spare_ends = tours.total(edit pager, side).spare_ends
      replacement = find_replacement(edit pager, side, spare_ends) else return :split
      remove_spare(edit pager, replacement)
      link(edit pager, replacement)
      :replaced(replacement)
    }
  }
}
