// What the mine's edits, answers and reports mean, in terms of names and routes of open tunnels.
// The claims in mine.stet are written in these words.
import ./contents { Contents }
import ./edits { Kind, Report }
import ./records { Place }
import ./soundness

// A new index is in order, and every edit keeps it so.
pub spec fn is_in_order(mine: Contents) -> Bool {
  soundness.is_sound(mine) and soundness.has_names(mine)
}

pub spec fn kind_of(mine: Contents, place: Place) -> Kind {
  tally = mine.tally(place)
  if tally.exits > 0 { :exit } else if tally.areas > 0 { :area } else { :junction }
}

pub spec fn has_way_out(mine: Contents, place: Place) -> Bool {
  opaque
  any exit: Place {
    kind_of(mine, exit) == :exit and mine.are_joined(place, exit)
  }
}

pub spec fn area_named(mine: Contents, name: Text) -> Place? {
  place = try mine.places.get(name)
  if kind_of(mine, place) == :area { place } else { none }
}

pub spec fn is_cut_off(mine: Contents, name: Text) -> Bool {
  area_named(mine, name) is some(area) and not has_way_out(mine, area)
}

pub spec fn has_exit(mine: Contents, name: Text) -> Bool {
  area_named(mine, name) is some(area) and has_way_out(mine, area)
}

pub spec fn is_closed(mine: Contents, name: Text) -> Bool {
  mine.tunnels.get(name) is some(tunnel) and not mine.is_open(tunnel)
}

// The list has each of the names that pass the test, once, and no others.
pub spec fn lists(names: [Text], is_listed: fn(Text) -> Bool) -> Bool {
  every name: Text {
    names.count_of(name) == if is_listed(name) { 1 } else { 0 }
  }
}

// The report names just the work areas that were cut off from every exit, or reconnected to one.
// An edit that has no report changed nothing.
pub spec fn is_report_of(before: Contents, after: Contents, report: Report?) -> Bool {
  Report { cut_off, reconnected, .. } = report else return identical(after, before)
  lists(cut_off, name => is_cut_off(after, name) and not is_cut_off(before, name))
    and lists(reconnected, name => has_exit(after, name) and is_cut_off(before, name))
}
