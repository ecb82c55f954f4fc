// Why each of the forest's steps keeps the rules in soundness.stet.
part of forest

spec fn with_tours(contents: Contents, layout: Layout, tunnel: Tunnel, state: State) -> Contents {
  Contents { ..contents, layout, states: contents.states.with_entry(tunnel, state) }
}

proof fn parts_can_be_spliced(was: Contents, way_in: End) {
  require is_parted_at(was, way_in.tunnel)
  claim not was.is_misused, was.has_tunnel(way_in.tunnel)
  claim trees.can_splice(was.layout, way_in, was.place_at(way_in.opposite()), was.place_at(way_in))

  unfold is_parted_at(was, way_in.tunnel)
  unfold trees.are_tours_of(was.layout, soundness.tree(was))
}

proof fn tree_can_be_cut(was: Contents, tunnel: Tunnel) {
  require is_sound(was), was.state(tunnel) == :in_tree
  claim not was.is_misused, was.has_tunnel(tunnel), trees.can_cut(was.layout, tunnel)

  unfold is_sound(was)
  unfold trees.are_tours_of(was.layout, soundness.tree(was))
  prove soundness.tree(was).get(tunnel) == was.links[tunnel]
}

proof fn linking_is_sound(was: Contents, way_in: End, layout: Layout) {
  spec (inside, outside) = (was.place_at(way_in.opposite()), was.place_at(way_in))
  spec splice = Splice { before: was.layout, after: layout, way_in, inside, outside }

  require is_parted_at(was, way_in.tunnel), splice.is_done()

  spec now = with_tours(was, layout, way_in.tunnel, :in_tree)
  claim is_sound(now)

  splice.adds_a_link(soundness.tree(was), soundness.tree(now))
  prove soundness.has_records(now)
  prove soundness.lists_spares(now)
}

proof fn cutting_parts_a_region(was: Contents, tunnel: Tunnel, layout: Layout) {
  spec cut = Cut { before: was.layout, after: layout, tunnel }

  require is_sound(was), was.state(tunnel) == :in_tree, cut.is_done()

  spec now = with_tours(was, layout, tunnel, :closed)
  claim is_parted_at(now, tunnel)

  removed = was.links[tunnel]
  cut.removes_a_link(soundness.tree(was), soundness.tree(now), removed)
  prove soundness.has_records(now)
  prove soundness.lists_spares(now)
  prove every other, link in now.links {
    if now.state(other) == :spare and not soundness.is_inside_a_region(now, other) {
      soundness.is_beside(now, tunnel, link.from) and soundness.is_beside(now, tunnel, link.to)
    }
  } by {
    cut.makes_two_tours(soundness.tree(was), removed, link.from, link.to)
  }
}
