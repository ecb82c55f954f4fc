// When tours stand for the trees of a forest, and why splicing and cutting them keeps it so.
import ../index { End, Stop }
import ../records { Link, Place, Tunnel }
import ../tours { Tour }
import ./layout { Layout, Spot }
import ./reachability { Links, are_joined, has_one_more }

// The stop lies between the tunnel's two stops. Closing the tunnel parts those from the rest.
spec fn is_between(layout: Layout, tunnel: Tunnel, stop: Stop) -> Bool {
  (first, second) = (Stop.end(End.first(tunnel)), Stop.end(End.second(tunnel)))
  layout.tour_of(stop) == layout.tour_of(first)
    and layout.precedes(first, stop) != layout.precedes(second, stop)
}

spec fn is_on_one_tour(layout: Layout, tunnel: Tunnel, link: Link) -> Bool {
  tour = layout.tour_of(:place(link.from))
  tour is not none
    and layout.tour_of(:place(link.to)) == tour
    and layout.tour_of(:end(End.first(tunnel))) == tour
    and layout.tour_of(:end(End.second(tunnel))) == tour
}

// A tunnel's stops come between its own places, and divide nothing that belongs to another tunnel.
spec fn is_nested(layout: Layout, divider: Tunnel, tunnel: Tunnel, link: Link) -> Bool {
  side = is_between(layout, divider, :place(link.from))
  if tunnel == divider { return is_between(layout, divider, :place(link.to)) != side }
  is_between(layout, divider, :place(link.to)) == side
    and is_between(layout, divider, :end(End.first(tunnel))) == side
    and is_between(layout, divider, :end(End.second(tunnel))) == side
}

spec fn all_nest(layout: Layout, tree: Links) -> Bool {
  opaque
  every divider, _ in tree {
    every tunnel, link in tree { is_nested(layout, divider, tunnel, link) }
  }
}

spec fn tours_are_joined(layout: Layout, tree: Links) -> Bool {
  opaque
  every first: Place {
    every last: Place {
      if layout.share_a_tour(:place(first), :place(last)) { are_joined(tree, first, last) }
    }
  }
}

// Each tour stands for one of the trees that these links make.
pub spec fn are_tours_of(layout: Layout, tree: Links) -> Bool {
  opaque
  layout.is_well_formed()
    and every end: End { layout.has(:end(end)) == tree.has(end.tunnel) }
    and every tunnel, link in tree { is_on_one_tour(layout, tunnel, link) }
    and all_nest(layout, tree)
    and tours_are_joined(layout, tree)
}

proof fn two_nest(layout: Layout, tree: Links, divider: Tunnel, tunnel: Tunnel, link: Link) {
  require all_nest(layout, tree), tree.has(divider), tree.get(tunnel) == link
  claim is_nested(layout, divider, tunnel, link)
}

pub proof fn routes_stay_on_a_tour(layout: Layout, links: Links, first: Place, last: Place) {
  require every _, link in links { layout.share_a_tour(:place(link.from), :place(link.to)) }

  spec tour = layout.tour_of(:place(first))
  claim if are_joined(links, first, last) { layout.tour_of(:place(last)) == tour }

  reachability.nothing_crosses(links, place => layout.tour_of(:place(place)) == tour, first, last)
}

pub proof fn tours_are_exact(layout: Layout, tree: Links, first: Place, last: Place) {
  require are_tours_of(layout, tree), layout.tour_of(:place(first)) is not none
  claim layout.share_a_tour(:place(first), :place(last)) == are_joined(tree, first, last)

  routes_stay_on_a_tour(layout, tree, first, last)
}

pub spec fn can_detour(layout: Layout, way_in: End, inside: Place) -> Bool {
  layout.is_well_formed()
    and layout.has(:place(inside))
    and not layout.has(:end(way_in))
    and not layout.has(:end(way_in.opposite()))
}

// The tour of `inside` has been turned to start there, and has the tunnel's stops at each end.
pub spec fn is_detour(
  before: Layout,
  after: Layout,
  way_in: End,
  inside: Place,
  detour: Tour?,
) -> Bool {
  (inner, turn) = (before.tour_of(:place(inside)), before.position(:place(inside)))
  size = before.size(inner)
  (detour == inner or before.size(detour) == 0)
    and after.size(detour) == size + 2
    and every tour: Tour {
      tour == detour or after.size(tour) == if tour == inner { 0 } else { before.size(tour) }
    }
    and every stop: Stop {
      spot = before.spot(stop)
      after.spot(stop)
        == if stop == :end(way_in) {
          Spot { tour: detour, position: 0 }
        } else if stop == :end(way_in.opposite()) {
          Spot { tour: detour, position: size + 1 }
        } else if spot.tour == inner {
          Spot {
            tour: detour,
            position: 1 + spot.position - turn + if spot.position < turn { size } else { 0 },
          }
        } else {
          spot
        }
    }
}

pub spec fn can_insert(layout: Layout, place: Place, detour: Tour?) -> Bool {
  layout.is_well_formed()
    and layout.has(:place(place))
    and layout.size(detour) > 0
    and layout.tour_of(:place(place)) != detour
}

pub spec fn is_inserted(before: Layout, after: Layout, place: Place, detour: Tour?) -> Bool {
  (outer, start) = (before.tour_of(:place(place)), before.position(:place(place)))
  tour = after.tour_of(:place(place))
  tour is not none
    and (tour == outer or tour == detour or before.size(tour) == 0)
    and every stop: Stop {
      spot = before.spot(stop)
      after.spot(stop)
        == if spot.tour == detour {
          Spot { tour, position: start + spot.position }
        } else if spot.tour == outer {
          Spot {
            tour,
            position: spot.position + if spot.position < start { 0 } else { before.size(detour) },
          }
        } else {
          spot
        }
    }
}

// The tour of `inside`, turned to start there, becomes a detour that ends just before `outside`.
pub spec data Splice { before: Layout, after: Layout, way_in: End, inside: Place, outside: Place }

pub spec fn Splice.moves(self, stop: Stop) -> Bool {
  (inner, turn) = (@before.tour_of(:place(@inside)), @before.position(:place(@inside)))
  (outer, start) = (@before.tour_of(:place(@outside)), @before.position(:place(@outside)))
  (spot, size) = (@before.spot(stop), @before.size(inner))
  position = if stop == :end(@way_in) {
    start
  } else if stop == :end(@way_in.opposite()) {
    start + size + 1
  } else if spot.tour == inner {
    start + 1 + spot.position - turn + if spot.position < turn { size } else { 0 }
  } else if spot.tour == outer {
    spot.position + if spot.position < start { 0 } else { size + 2 }
  } else {
    return @after.spot(stop) == spot
  }

  @after.spot(stop) == Spot { tour: @after.tour_of(:end(@way_in)), position }
}

// The two tours are different ones, and don't have the tunnel's stops yet.
pub spec fn can_splice(layout: Layout, way_in: End, inside: Place, outside: Place) -> Bool {
  (inner, outer) = (layout.tour_of(:place(inside)), layout.tour_of(:place(outside)))
  layout.is_well_formed()
    and inner is not none
    and outer is not none
    and inner != outer
    and not layout.has(:end(way_in))
    and not layout.has(:end(way_in.opposite()))
}

pub spec fn Splice.is_done(self) -> Bool {
  tour = @after.tour_of(:end(@way_in))
  is_used_up = tour == @before.tour_of(:place(@inside)) or tour == @before.tour_of(:place(@outside))
  can_splice(@before, @way_in, @inside, @outside)
    and @after.is_well_formed()
    and tour is not none
    and (is_used_up or @before.size(tour) == 0)
    and every stop: Stop { @moves(stop) }
}

pub proof fn Splice.is_done_by_inserting(self, between: Layout, detour: Tour?) {
  require can_splice(@before, @way_in, @inside, @outside), between.is_well_formed()
  require is_detour(@before, between, @way_in, @inside, detour)
  claim can_insert(between, @outside, detour)
  claim if @after.is_well_formed() and is_inserted(between, @after, @outside, detour) { @is_done() }
}

spec fn Splice.is_inner(self, stop: Stop) -> Bool { @before.share_a_tour(:place(@inside), stop) }

// What's between the stops of a tunnel that was already in a tree. Turning a tour swaps the sides
// of some of its tunnels, and the detour is on the same side as the place where it ends.
proof fn Splice.moves_sides(self, divider: Tunnel, stop: Stop) {
  require @is_done(), @before.share_a_tour(:end(End.first(divider)), :end(End.second(divider)))

  spec is_on_detour = @is_inner(stop) or stop == :end(@way_in) or stop == :end(@way_in.opposite())
  spec was_between = is_between(@before, divider, stop)
  claim is_between(@after, divider, stop)
    == if @is_inner(:end(End.first(divider))) {
      @is_inner(stop) and was_between != is_between(@before, divider, :place(@inside))
    } else if is_on_detour {
      is_between(@before, divider, :place(@outside))
    } else {
      was_between
    }
}

proof fn Splice.encloses_detour(self, stop: Stop) {
  require @is_done(), @before.has(stop)
  claim is_between(@after, @way_in.tunnel, stop) == @is_inner(stop)
}

spec fn Splice.link(self) -> Link {
  if @way_in.is_first {
    Link { from: @outside, to: @inside }
  } else {
    Link { from: @inside, to: @outside }
  }
}

proof fn Splice.keeps_nesting(self, fewer: Links, divider: Tunnel, tunnel: Tunnel, link: Link) {
  spec added = @way_in.tunnel

  require @is_done(), all_nest(@before, fewer)
  require divider == added
    or (fewer.get(divider) is some(own) and is_on_one_tour(@before, divider, own))
  require if tunnel == added {
    link == @link()
  } else {
    fewer.get(tunnel) == link and is_on_one_tour(@before, tunnel, link)
  }

  claim is_nested(@after, divider, tunnel, link)

  // The new tunnel's stops enclose the inner tour, and every other tunnel is wholly in or out of
  // it.
  if divider == added {
    @encloses_detour(:place(link.from))
    @encloses_detour(:place(link.to))
  } else {
    if tunnel != added { two_nest(@before, fewer, divider, tunnel, link) }
    @moves_sides(divider, :place(link.from))
    @moves_sides(divider, :place(link.to))
    @moves_sides(divider, :end(End.first(tunnel)))
    @moves_sides(divider, :end(End.second(tunnel)))
  }
}

pub proof fn Splice.adds_a_link(self, fewer: Links, more: Links) {
  require @is_done(),
    are_tours_of(@before, fewer),
    has_one_more(fewer, more, @way_in.tunnel, @link())
  claim are_tours_of(@after, more)

  prove every end: End { @after.has(:end(end)) == more.has(end.tunnel) }
  prove every tunnel, link in more { is_on_one_tour(@after, tunnel, link) }
  prove every divider, _ in more {
    every tunnel, link in more { is_nested(@after, divider, tunnel, link) }
  } by {
    @keeps_nesting(fewer, divider, tunnel, link)
  }

  prove every first: Place {
    every last: Place {
      if @after.share_a_tour(:place(first), :place(last)) { are_joined(more, first, last) }
    }
  } by {
    reachability.one_more_link(fewer, more, @way_in.tunnel, @link(), first, last)
  }
}

// The tunnel's stops are removed, and those that lay between them become a tour of their own.
pub spec data Cut { before: Layout, after: Layout, tunnel: Tunnel }

spec fn Cut.side(self, stop: Stop) -> Bool { is_between(@before, @tunnel, stop) }

pub spec fn Cut.keeps_order(self, first: Stop, second: Stop) -> Bool {
  are_together = @before.share_a_tour(first, second) and @side(first) == @side(second)
  @after.share_a_tour(first, second) == are_together
    and if are_together {
      @after.precedes(first, second) == @before.precedes(first, second)
    }
}

pub spec fn Cut.keeps_all_in_order(self) -> Bool {
  opaque
  every first: Stop {
    every second: Stop {
      if @after.has(first) and @after.has(second) { @keeps_order(first, second) }
    }
  }
}

pub spec fn Cut.is_done(self) -> Bool {
  (first, second) = (Stop.end(End.first(@tunnel)), Stop.end(End.second(@tunnel)))
  @after.is_well_formed() and @keeps_all_in_order() and every stop: Stop {
    @after.has(stop) == (@before.has(stop) and stop != first and stop != second)
  }
}

// Where the stops go, if `inner` is the tour of those that lay between, and `outer` that of the
// rest.
pub spec fn Cut.moves_stops(self, inner: Tour?, outer: Tour?) -> Bool {
  (first, second) =
    (@before.spot(:end(End.first(@tunnel))), @before.spot(:end(End.second(@tunnel))))
  (low, high) = (min(first.position, second.position), max(first.position, second.position))
  (inner is none or inner != outer)
    and (inner == first.tour or @before.size(inner) == 0)
    and (outer == first.tour or @before.size(outer) == 0)
    and every stop: Stop {
      (spot, moved) = (@before.spot(stop), @after.spot(stop))
      if spot.tour != first.tour {
        moved == spot
      } else if spot.position == low or spot.position == high {
        moved.tour is none
      } else if low < spot.position < high {
        inner is not none and moved == Spot { tour: inner, position: spot.position - low - 1 }
      } else {
        position = spot.position - if spot.position < low { 0 } else { high - low + 1 }
        outer is not none and moved == Spot { tour: outer, position }
      }
    }
}

pub spec fn can_cut(layout: Layout, tunnel: Tunnel) -> Bool {
  layout.is_well_formed() and layout.share_a_tour(:end(End.first(tunnel)), :end(End.second(tunnel)))
}

pub proof fn Cut.is_done_by_moving(self, inner: Tour?, outer: Tour?) {
  require can_cut(@before, @tunnel), @after.is_well_formed(), @moves_stops(inner, outer)
  claim @is_done()
}

proof fn Cut.parts_sides(self, first: Stop, second: Stop) {
  require @keeps_all_in_order(), @after.has(first), @after.has(second)
  claim @keeps_order(first, second)
}

// What's between the stops of another tunnel.
proof fn Cut.moves_sides(self, divider: Tunnel, stop: Stop) {
  spec (first, second) = (Stop.end(End.first(divider)), Stop.end(End.second(divider)))

  require @keeps_all_in_order(), @after.share_a_tour(first, second), @after.has(stop)

  claim is_between(@after, divider, stop)
    == (is_between(@before, divider, stop) and @side(stop) == @side(first))
}

// It parts the tunnel's own places, and nothing that belongs to another tunnel.
proof fn Cut.parts_one_link(self, tree: Links, tunnel: Tunnel, link: Link) {
  require @is_done(), are_tours_of(@before, tree), tree.has(@tunnel), tree.get(tunnel) == link
  claim if tunnel == @tunnel {
    not @after.share_a_tour(:place(link.from), :place(link.to))
  } else {
    is_on_one_tour(@after, tunnel, link)
  }

  two_nest(@before, tree, @tunnel, tunnel, link)
}

proof fn Cut.keeps_nesting(self, tree: Links, divider: Tunnel, tunnel: Tunnel, link: Link) {
  require @keeps_all_in_order(), all_nest(@before, tree), tree.has(@tunnel), tree.has(divider)
  require tree.get(tunnel) == link, tunnel != @tunnel, is_on_one_tour(@after, tunnel, link)
  require @after.share_a_tour(:end(End.first(divider)), :end(End.second(divider)))
  claim is_nested(@after, divider, tunnel, link)

  // All that belongs to the tunnel is on one side of the cut, so it all changes sides alike.
  two_nest(@before, tree, @tunnel, tunnel, link)
  two_nest(@before, tree, divider, tunnel, link)
  @moves_sides(divider, :place(link.from))
}

pub proof fn Cut.removes_a_link(self, more: Links, fewer: Links, removed: Link) {
  require @is_done(), are_tours_of(@before, more), has_one_more(fewer, more, @tunnel, removed)
  claim are_tours_of(@after, fewer)
  claim not @after.share_a_tour(:place(removed.from), :place(removed.to))

  @parts_one_link(more, @tunnel, removed)

  // Every other tunnel stays whole.
  prove every tunnel, link in fewer { is_on_one_tour(@after, tunnel, link) } by {
    @parts_one_link(more, tunnel, link)
  }

  prove every divider, _ in fewer {
    every tunnel, link in fewer { is_nested(@after, divider, tunnel, link) }
  } by {
    @keeps_nesting(more, divider, tunnel, link)
  }

  // A route that needed the tunnel would put its two places on one tour.
  prove every first: Place {
    every last: Place {
      if @after.share_a_tour(:place(first), :place(last)) { are_joined(fewer, first, last) }
    }
  } by {
    @parts_sides(:place(first), :place(last))
    reachability.one_more_link(fewer, more, @tunnel, removed, first, last)
    routes_stay_on_a_tour(@after, fewer, first, removed.from)
  }
}

// Two places that it parts each end up with one of the tunnel's own.
pub proof fn Cut.makes_two_tours(self, tree: Links, removed: Link, first: Place, second: Place) {
  require @is_done(), are_tours_of(@before, tree), tree.get(@tunnel) == removed
  require @before.share_a_tour(:place(first), :place(second)),
    not @after.share_a_tour(:place(first), :place(second))
  claim every place in [first, second] {
    @after.share_a_tour(:place(place), :place(removed.from))
      or @after.share_a_tour(:place(place), :place(removed.to))
  }

  two_nest(@before, tree, @tunnel, @tunnel, removed)
}

// A place that's on no tour is in no tree either, so it can start one of its own.
pub proof fn adds_a_place(layout: Layout, tree: Links, place: Place, tour: Tour) {
  require are_tours_of(layout, tree), layout.explains_single(tour), not layout.has(:place(place))

  spec after = layout.after_single(:place(place), tour)
  claim are_tours_of(after, tree)

  prove every divider, _ in tree {
    every tunnel, link in tree { is_nested(after, divider, tunnel, link) }
  } by {
    two_nest(layout, tree, divider, tunnel, link)
  }

  reachability.joined_to_itself(tree, place)
}

pub proof fn same_links_have_same_tours(layout: Layout, tree: Links, same: Links) {
  require are_tours_of(layout, tree), every tunnel: Tunnel { same.get(tunnel) == tree.get(tunnel) }
  claim are_tours_of(layout, same)

  prove every first: Place {
    every last: Place {
      if layout.share_a_tour(:place(first), :place(last)) { are_joined(same, first, last) }
    }
  } by {
    reachability.more_links_join_more(tree, same, first, last)
  }
}
