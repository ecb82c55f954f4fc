// What the mine's edits, answers and reports mean, in terms of names and routes of open tunnels.
// The claims in mine.stet are written in these words.
import ../edits { Edit, Kind, Report }
import ../records { Link, Place, Tunnel }
import ./contents { Contents }
import ./soundness

// A new index is in order, and every edit keeps it so.
pub spec fn is_in_order(mine: Contents) -> Bool {
  soundness.is_sound(mine) and soundness.has_names(mine)
}

pub proof fn empty_mine_is_in_order() { claim is_in_order(Contents {}) }

pub spec fn kind_of(mine: Contents, place: Place) -> Kind {
  tally = mine.tally(place)
  if tally.exits > 0 { :exit } else if tally.areas > 0 { :area } else { :junction }
}

pub spec fn has_way_out(mine: Contents, place: Place) -> Bool {
  opaque
  any exit: Place {
    kind_of(mine, exit) == :exit and mine.are_joined(place, exit)
  }
}

pub spec fn with_closed(mine: Contents, tunnel: Tunnel) -> Contents {
  Contents { ..mine, states: mine.states.with_entry(tunnel, :closed) }
}

// Closing this tunnel alone would leave the place with no way out.
pub spec fn is_critical(mine: Contents, tunnel: Tunnel, place: Place) -> Bool {
  has_way_out(mine, place) and not has_way_out(with_closed(mine, tunnel), place)
}

pub spec fn area_named(mine: Contents, name: Text) -> Place? {
  place = try mine.places.get(name)
  if kind_of(mine, place) == :area { place } else { none }
}

pub spec fn is_cut_off(mine: Contents, name: Text) -> Bool {
  area_named(mine, name) is some(area) and not has_way_out(mine, area)
}

pub spec fn has_exit(mine: Contents, name: Text) -> Bool {
  area_named(mine, name) is some(area) and has_way_out(mine, area)
}

pub spec fn is_critical_for(mine: Contents, tunnel_name: Text, place_name: Text) -> Bool {
  mine.tunnels.get(tunnel_name) is some(tunnel)
    and mine.places.get(place_name) is some(place)
    and is_critical(mine, tunnel, place)
}

pub spec fn is_closed(mine: Contents, name: Text) -> Bool {
  mine.tunnels.get(name) is some(tunnel) and not mine.is_open(tunnel)
}

// The list has each of the names that pass the test, once, and no others.
pub spec fn lists(names: [Text], is_listed: fn(Text) -> Bool) -> Bool {
  every name: Text {
    names.count_of(name) == if is_listed(name) { 1 } else { 0 }
  }
}

// The report names just the work areas that were cut off from every exit, or reconnected to one.
// An edit that has no report changed nothing.
pub spec fn is_report_of(before: Contents, after: Contents, report: Report?) -> Bool {
  Report { cut_off, reconnected, .. } = report else return identical(after, before)
  lists(cut_off, name => is_cut_off(after, name) and not is_cut_off(before, name))
    and lists(reconnected, name => has_exit(after, name) and is_cut_off(before, name))
}

spec fn runs_between(mine: Contents, tunnel: Tunnel, first: Place, second: Place) -> Bool {
  mine.links.get(tunnel) == Link { from: first, to: second }
    or mine.links.get(tunnel) == Link { from: second, to: first }
}

// The edit names something that isn't on file, or gives a tunnel places that it can't have.
pub spec fn is_refused(mine: Contents, change: Edit) -> Bool {
  match change {
    :place(_, _) => false
    :tunnel(name, from, to) => {
      (some(start), some(end)) = (mine.places.get(from), mine.places.get(to)) else return true
      known = mine.tunnels.get(name) else return from == to
      from == to or not runs_between(mine, known, start, end)
    }
    :open(name) | :close(name) => not mine.tunnels.has(name)
    :move(name, from, to) => not mine.tunnels.has(name)
      or not mine.places.has(from)
      or not mine.places.has(to)
      or from == to
  }
}

// The edit has been made, and nothing else has changed but the trees.
pub spec fn is_made(before: Contents, after: Contents, change: Edit) -> Bool {
  match change {
    :place(kind, name) => sets_kind(before, after, name, kind)
    :tunnel(name, from, to) => {
      if before.tunnels.has(name) { return identical(after, before) }
      (some(start), some(end)) = (before.places.get(from), before.places.get(to)) else return false
      tunnel = after.tunnels.get(name) else return false
      not before.has_tunnel(tunnel)
        and soundness.sets_open(
          before.after(:tunnel_added(name, tunnel, start, end)),
          after,
          tunnel,
          true,
        )
    }
    :open(name) | :close(name) => before.tunnels.get(name) is some(tunnel)
      and soundness.sets_open(before, after, tunnel, change is :open(_))
    :move(name, from, to) => {
      (some(start), some(end)) = (before.places.get(from), before.places.get(to)) else return false
      tunnel = before.tunnels.get(name) else return false
      if runs_between(before, tunnel, start, end) { return identical(after, before) }
      sets_link(before, after, tunnel, Link { from: start, to: end })
    }
  }
}

// The tunnel has these ends and is as open as it was. No other tunnel or place has changed.
pub spec fn sets_link(before: Contents, after: Contents, tunnel: Tunnel, link: Link) -> Bool {
  as_if_entered = Contents { ..before, links: before.links.with_entry(tunnel, link) }
  soundness.sets_open(as_if_entered, after, tunnel, before.is_open(tunnel))
}

// The place is added if it's new.
pub spec fn sets_kind(before: Contents, after: Contents, name: Text, kind: Kind) -> Bool {
  place = after.places.get(name) else return false
  kind_of(after, place) == kind
    and if before.places.has(name) {
      before.places.get(name) == place
    } else {
      not before.has_place(place)
    }
    and every other: Text {
      other == name or after.places.get(other) == before.places.get(other)
    }
    and every other: Place {
      other == place or kind_of(after, other) == kind_of(before, other)
    }
    and identical(
      (after.tunnels, after.links, after.states),
      (before.tunnels, before.links, before.states),
    )
}

// The edit closed a tunnel, and no route is left between its ends.
pub spec fn is_split(before: Contents, after: Contents, change: Edit) -> Bool {
  change is :close(name)
    and before.tunnels.get(name) is some(tunnel)
    and before.is_open(tunnel)
    and not after.joins_ends_of(tunnel)
}

// All that holds once an edit has succeeded.
pub spec fn is_applied(before: Contents, after: Contents, change: Edit, report: Report?) -> Bool {
  not is_refused(before, change)
    and is_made(before, after, change)
    and is_in_order(after)
    and is_report_of(before, after, report)
    and (report?.outcome is some(:region_split)) == is_split(before, after, change)
}
