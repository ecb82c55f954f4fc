// The rules that every edit keeps true of the index's contents, and why they make its regions
// exact.
import ../index { End }
import ../records { Place, State, Tunnel }
import ./contents { Contents }
import ./reachability { Links }
import ./spanning_trees

// Every place is on a tour, and nothing refers to a place or a tunnel that isn't on file.
pub spec fn has_records(contents: Contents) -> Bool {
  not contents.is_misused
    and every place: Place {
      contents.layout.has(:place(place)) == contents.has_place(place)
    }
    and every _, link in contents.links {
      contents.has_place(link.from) and contents.has_place(link.to)
    }
    and every tunnel: Tunnel {
      contents.has_tunnel(tunnel) or contents.state(tunnel) == :closed
    }
}

pub spec fn tree(contents: Contents) -> Links {
  contents.links.filter((tunnel, _) => contents.state(tunnel) == :in_tree)
}

// A search finds spares through their places' lists, and those places through their tallies.
pub spec fn lists_spares(contents: Contents) -> Bool {
  opaque
  every place: Place {
    contents.tally(place).spare_ends >= contents.spares_at(place).size and every end: End {
      contents.spares_at(place).has(end)
        == (contents.state(end.tunnel) == :spare and contents.place_at(end) == place)
    }
  }
}

// This much holds even between a cut and the end of its search.
pub spec fn is_forest(contents: Contents) -> Bool {
  has_records(contents)
    and spanning_trees.are_tours_of(contents.layout, tree(contents))
    and lists_spares(contents)
}

pub spec fn is_sound(contents: Contents) -> Bool {
  opaque

  claim if result { has_records(contents) and contents.layout.is_well_formed() }

  is_forest(contents) and every tunnel, _ in contents.links {
    if contents.state(tunnel) == :spare { is_inside_a_region(contents, tunnel) }
  }
}

pub proof fn regions_are_exact(contents: Contents, first: Place, last: Place) {
  require is_sound(contents), contents.has_place(first)
  claim (contents.region(first) == contents.region(last)) == contents.are_joined(first, last)

  // A region is joined by its tree, whose tunnels are open, and no open tunnel leaves a region.
  spanning_trees.tours_are_exact(contents.layout, tree(contents), first, last)
  reachability.more_links_join_more(tree(contents), contents.open_tunnels(), first, last)
  spanning_trees.routes_stay_on_a_tour(contents.layout, contents.open_tunnels(), first, last)
}

// No place or tunnel has been added, and no place has changed its kind.
pub spec fn keeps_records(before: Contents, after: Contents) -> Bool {
  identical(after.places, before.places)
    and identical(after.tunnels, before.tunnels)
    and identical(after.links, before.links)
    and every place: Place {
      (was, now) = (before.tally(place), after.tally(place))
      after.has_place(place) == before.has_place(place)
        and now.areas == was.areas
        and now.exits == was.exits
    }
}

pub spec fn sets_state(before: Contents, after: Contents, tunnel: Tunnel, state: State) -> Bool {
  keeps_records(before, after) and every other: Tunnel {
    after.state(other) == if other == tunnel { state } else { before.state(other) }
  }
}

pub spec fn sets_open(before: Contents, after: Contents, tunnel: Tunnel, is_open: Bool) -> Bool {
  keeps_records(before, after) and every other: Tunnel {
    after.is_open(other) == if other == tunnel { is_open } else { before.is_open(other) }
  }
}

// The place is in a region that one of the tunnel's ends is in.
pub spec fn is_beside(contents: Contents, tunnel: Tunnel, place: Place) -> Bool {
  region = contents.region(place)
  region == contents.region(contents.place_at(End.first(tunnel)))
    or region == contents.region(contents.place_at(End.second(tunnel)))
}

pub spec fn is_inside_a_region(contents: Contents, tunnel: Tunnel) -> Bool {
  contents.region(contents.place_at(End.first(tunnel)))
    == contents.region(contents.place_at(End.second(tunnel)))
}

// A link between this tunnel's two regions is all that's missing. No spare leads anywhere else.
pub spec fn is_parted_at(contents: Contents, tunnel: Tunnel) -> Bool {
  opaque
  is_forest(contents)
    and contents.has_tunnel(tunnel)
    and contents.state(tunnel) == :closed
    and not is_inside_a_region(contents, tunnel)
    and every other, link in contents.links {
      if contents.state(other) == :spare and not is_inside_a_region(contents, other) {
        is_beside(contents, tunnel, link.from) and is_beside(contents, tunnel, link.to)
      }
    }
}

// Each name stands for a record of its own, and no place is both a work area and an exit.
pub spec fn has_names(contents: Contents) -> Bool {
  are_distinct(contents.places)
    and are_distinct(contents.tunnels)
    and every _, place in contents.places { contents.has_place(place) }
    and every _, tunnel in contents.tunnels { contents.has_tunnel(tunnel) }
    and every place: Place {
      contents.tally(place).areas == 0 or contents.tally(place).exits == 0
    }
}

pub spec fn are_distinct<T: Key>(names: SpecMap<Text, T>) -> Bool {
  every name, record in names {
    every other, other_record in names { name == other or record != other_record }
  }
}
