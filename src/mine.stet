// A mine's edits and questions, by name, with the work areas that each edit affects.
part proofs/mine

import ./edits { Edit, Kind, Name, Outcome, Refusal, Report }
import ./forest
import ./index { End, Index }
import ./records { Place, Tunnel }
import ./specs/contents { Contents }
import ./specs/meaning { has_way_out, is_applied, is_in_order, lists }
import ./specs/reachability
import ./specs/soundness
import ./specs/spanning_trees
import ./tours { Tally, Tour }

pub fn place_named(edit index: Index, name: Name) -> Place {
  index.find_place(name) else fail Refusal.unknown_place(name)
}

fn tunnel_named(edit index: Index, name: Name) -> Tunnel {
  index.find_tunnel(name) else fail Refusal.unknown_tunnel(name)
}

pub fn are_connected(edit index: Index, first: Name, second: Name) -> Bool {
  spec mine = old index.contents
  claim if index.agrees { old index.agrees }

  // Two places are reported connected exactly when a route of open tunnels joins them.
  claim if succeeds and index.agrees and is_in_order(mine) {
    mine.places.get(first) is some(from)
      and mine.places.get(second) is some(to)
      and result == mine.are_joined(from, to)
  }

  // Only a name that isn't on file is refused.
  claim if fails Refusal and index.agrees and is_in_order(mine) {
    not mine.places.has(first) or not mine.places.has(second)
  }

  forest.are_connected(edit index, place_named(edit index, first), place_named(edit index, second))
}

fn reaches_exit(edit index: Index, place: Place) -> Bool {
  spec mine = old index.contents
  claim if index.agrees { old index.agrees }
  claim if succeeds and index.agrees and is_in_order(mine) and mine.has_place(place) {
    result == has_way_out(mine, place)
  }

  region = forest.region_of(edit index, place)
  total = index.total(region)
  proof if is_in_order(mine) and mine.has_place(place) {
    exit_totals_are_exact(mine, place, region, total)
  }

  total.exits > 0
}

// Returns the work areas in this place's region, in order of name.
fn areas_around(edit index: Index, place: Place) -> List<Text> {
  spec mine = old index.contents
  claim if index.agrees { old index.agrees }
  claim if succeeds and index.agrees and is_in_order(mine) and mine.has_place(place) {
    lists(result, name => is_area_around(mine, place, name))
  } by {
    region_is_exact(mine, place)
  }

  region = forest.region_of(edit index, place)
  spec agreed = index.agrees
  var names = List<Text>(), scan = index.scan(region, :areas)
  while index.next_place(edit scan) is some(area) {
    invariant if index.agrees { agreed }
    invariant if index.agrees and is_in_order(mine) and mine.has_place(place) {
      has_listed(mine, region, scan.visited, names)
    }

    names.push(index.place_name(area))
  }

  names.sort()
  names
}

// Returns the work areas whose only way out would be this closed tunnel. They are the ones that
// its closing has cut off, and that its opening would reconnect.
fn areas_depending_on(edit index: Index, tunnel: Tunnel) -> List<Text> {
  spec mine = old index.contents
  claim if index.agrees { old index.agrees }
  claim if succeeds and index.agrees and is_in_order(mine) and mine.has_tunnel(tunnel) {
    lists(result, name => is_area_depending_on(mine, tunnel, name))
  }

  (from, to) = index.places_of(tunnel)
  match (reaches_exit(edit index, from), reaches_exit(edit index, to)) {
    (true, false) => areas_around(edit index, to)
    (false, true) => areas_around(edit index, from)
    (true, true) | (false, false) => []
  }
}

fn open(edit index: Index, tunnel: Tunnel) -> Report? {
  spec was = old index.contents
  claim if index.agrees { old index.agrees }
  claim if succeeds and index.agrees and is_in_order(was) and was.has_tunnel(tunnel) {
    is_in_order(index.contents)
      and soundness.sets_open(was, index.contents, tunnel, true)
      and meaning.is_report_of(was, index.contents, result)
      and (result is none) == was.is_open(tunnel)
      and not (result?.outcome is some(:region_split))
  }

  if index.state_of(tunnel) != :closed { return none }
  reconnected = areas_depending_on(edit index, tunnel)
  opening = forest.open(edit index, tunnel)
  proof if differ_by(was, index.contents, tunnel) {
    tunnel_decides_its_areas(was, index.contents, tunnel)
  }

  match opening {
    :joined => Report { outcome: :regions_joined, reconnected }
    :already_joined => Report { outcome: :spare_opened }
  }
}

fn close(edit index: Index, tunnel: Tunnel) -> Report? {
  spec was = old index.contents
  claim if index.agrees { old index.agrees }
  claim if succeeds and index.agrees and is_in_order(was) and was.has_tunnel(tunnel) {
    is_in_order(index.contents)
      and soundness.sets_open(was, index.contents, tunnel, false)
      and meaning.is_report_of(was, index.contents, result)
      and (result is none) == not was.is_open(tunnel)
      and if result is some(report) {
        (report.outcome is :region_split) == not index.contents.joins_ends_of(tunnel)
      }
  }

  if index.state_of(tunnel) == :closed { return none }
  closing = forest.close(edit index, tunnel)
  proof if differ_by(index.contents, was, tunnel) {
    tunnel_decides_its_areas(index.contents, was, tunnel)
  }

  match closing {
    :was_spare => Report { outcome: :spare_closed }
    :replaced(by) => Report { outcome: :replaced(index.tunnel_name(by)) }
    :split => Report { outcome: :region_split, cut_off: areas_depending_on(edit index, tunnel) }
  }
}

// Returns the two places that a tunnel is to join.
fn ends_named(edit index: Index, tunnel: Name, from: Name, to: Name) -> (Place, Place) {
  (start, end) = (place_named(edit index, from), place_named(edit index, to))
  if start == end { fail Refusal.same_place_twice(tunnel) }
  (start, end)
}

fn joins(edit index: Index, tunnel: Tunnel, start: Place, end: Place) -> Bool {
  ends = index.places_of(tunnel)
  ends == (start, end) or ends == (end, start)
}

// Adding a tunnel again changes nothing, and so doesn't reopen one that has closed since.
fn add_tunnel(edit index: Index, name: Name, from: Name, to: Name) -> Report? {
  spec was = old index.contents
  spec change = Edit.tunnel(name, from, to)
  claim if index.agrees { old index.agrees }
  claim if succeeds and index.agrees and is_in_order(was) {
    is_applied(was, index.contents, change, result)
  }

  claim if fails Refusal and index.agrees and is_in_order(was) {
    meaning.is_refused(was, change) and identical(index.contents, was)
  }

  (start, end) = ends_named(edit index, name, from, to)
  if index.find_tunnel(name) is some(known) {
    if joins(edit index, known, start, end) { return none }
    (first, second) = index.places_of(known)
    fail Refusal.tunnel_goes_elsewhere(name, index.place_name(first), index.place_name(second))
  }

  tunnel = index.add_tunnel(name, start, end)
  proof if index.agrees and is_in_order(was) {
    closed_tunnel_changes_nothing(was, name, tunnel, start, end)
  }

  open(edit index, tunnel)
}

fn without(names: [Text], others: [Text]) -> List<Text> {
  claim every name: Text {
    result.count_of(name) == if others.has(name) { 0 } else { names.count_of(name) }
  }

  left_out = Set.of(others)
  names.filter(name => not left_out.has(name))
}

// An open tunnel is closed between its old places, and opened between its new ones.
fn move_tunnel(edit index: Index, name: Name, from: Name, to: Name) -> Report? {
  spec was = old index.contents
  spec change = Edit.move(name, from, to)
  claim if index.agrees { old index.agrees }
  claim if succeeds and index.agrees and is_in_order(was) {
    is_applied(was, index.contents, change, result)
  }

  claim if fails Refusal and index.agrees and is_in_order(was) {
    meaning.is_refused(was, change) and identical(index.contents, was)
  }

  tunnel = tunnel_named(edit index, name)
  (start, end) = ends_named(edit index, name, from, to)
  if joins(edit index, tunnel, start, end) { return none }

  closing = close(edit index, tunnel)
  spec closed = index.contents
  index.set_places(tunnel, start, end)
  proof if index.agrees and is_in_order(was) {
    closed_tunnel_moves_freely(closed, tunnel, start, end)
  }

  Report { cut_off, .. } = closing else return Report { outcome: :moved }
  spec moved = index.contents
  Report { reconnected, .. } = open(edit index, tunnel) else panic("the tunnel was just closed")

  proof if index.agrees and is_in_order(was) {
    move_has_net_effect(was, closed, moved, index.contents, tunnel, cut_off, reconnected)
  }

  // An area that's in both lists has a way out before the move and after it.
  Report {
    outcome: :moved,
    cut_off: without(cut_off, reconnected),
    reconnected: without(reconnected, cut_off),
  }
}

pub fn kind_of(edit index: Index, place: Place) -> Kind {
  spec mine = old index.contents
  claim if index.agrees { old index.agrees }
  claim if succeeds and index.has_agreed(mine) and mine.has_place(place) {
    result == meaning.kind_of(mine, place)
  }

  tally = index.tally_of(place)
  if tally.exits > 0 { :exit } else if tally.areas > 0 { :area } else { :junction }
}

fn set_kind(edit index: Index, place: Place, kind: Kind, take outcome: Outcome) -> Report {
  spec was = old index.contents
  spec is_new_kind = kind != :area or meaning.kind_of(was, place) != :area
  claim if index.agrees { old index.agrees }
  claim if succeeds { result.outcome == outcome }
  claim if succeeds and index.agrees and is_in_order(was) and was.has_place(place) and is_new_kind {
    identical(index.contents, with_kind(was, place, kind))
      and is_in_order(index.contents)
      and meaning.is_report_of(was, index.contents, result)
  }

  had_exit = reaches_exit(edit index, place)
  (areas, exits) = (u32(Int(kind == :area)), u32(Int(kind == :exit)))
  index.retally(place, tally => Tally { ..tally, areas, exits })
  proof if index.agrees and is_in_order(was) and was.has_place(place) {
    kind_affects_one_region(was, place, kind)
    prove identical(index.contents, with_kind(was, place, kind))
  }

  match (had_exit, reaches_exit(edit index, place)) {
    (true, false) => Report { outcome, cut_off: areas_around(edit index, place) }
    (false, true) => Report { outcome, reconnected: areas_around(edit index, place) }
    (false, false) if kind == :area => Report { outcome, cut_off: [index.place_name(place)] }
    (false, false) | (true, true) => Report { outcome }
  }
}

// The new place is a junction, and a region of its own.
fn add_place(edit index: Index, name: Name) -> Place {
  spec was = old index.contents
  claim if index.agrees { old index.agrees }
  claim if succeeds and index.agrees and is_in_order(was) and not was.places.has(name) {
    is_in_order(index.contents)
      and index.contents.places.get(name) == result
      and meaning.sets_kind(was, index.contents, name, :junction)
      and has_same_areas(was, index.contents)
  }

  place = index.add_place(name)
  proof if index.agrees and is_in_order(was) and not was.places.has(name) {
    junction_changes_nothing(was, name, place, index.contents.region(place) else never)
  }

  place
}

fn set_place(edit index: Index, kind: Kind, name: Name) -> Report? {
  spec was = old index.contents
  claim if index.agrees { old index.agrees }
  claim if succeeds and index.agrees and is_in_order(was) {
    is_applied(was, index.contents, :place(kind, name), result)
  }

  known = index.find_place(name)
    else return set_kind(edit index, add_place(edit index, name), kind, :place_added)
  if kind_of(edit index, known) == kind { return none }
  set_kind(edit index, known, kind, :kind_changed)
}

// Returns none if the mine was already as the edit would leave it. A refusal changes nothing, but
// after any other failure the edit may be half done, and the index has to be dropped.
pub fn apply(edit index: Index, change: Edit) -> Report? {
  spec was = old index.contents
  claim if index.agrees { old index.agrees }

  // The edit is made as asked, and reports exactly the areas that it cut off or reconnected.
  claim if succeeds and index.agrees and is_in_order(was) {
    is_applied(was, index.contents, change, result)
  }

  // An edit is only refused for a reason, and then it changes nothing.
  claim if fails Refusal and index.agrees and is_in_order(was) {
    meaning.is_refused(was, change) and identical(index.contents, was)
  }

  // A split is only reported if the forest declared one, and no failure of a closing is hidden.
  claim if succeeds and result is some(report) and report.outcome is :region_split {
    forest.close returned :split
  }

  claim if succeeds { forest.close never failed }

  match change {
    :place(kind, name) => set_place(edit index, kind, name)
    :tunnel(name, from, to) => add_tunnel(edit index, name, from, to)
    :open(name) => open(edit index, tunnel_named(edit index, name))
    :close(name) => close(edit index, tunnel_named(edit index, name))
    :move(name, from, to) => move_tunnel(edit index, name, from, to)
  }
}

// A tunnel is critical for a work area exactly when closing it reports the area cut off.
pub proof fn closing_cuts_off_by_critical(
  was: Contents,
  now: Contents,
  tunnel: Name,
  report: Report?,
  area: Text,
) {
  require is_in_order(was), is_applied(was, now, :close(tunnel), report)
  claim (report is some(made) and made.cut_off.has(area))
    == (meaning.area_named(was, area) is not none and meaning.is_critical_for(was, tunnel, area))

  if was.places.get(area) is some(place) {
    ways_out_stay(meaning.with_closed(was, was.tunnels[tunnel]), now, place)
  }
}

// Each list is in order of name.
pub data Status { with_exit: List<Text>, cut_off: List<Text>, closed_tunnels: List<Text> }

pub fn status(edit index: Index) -> Status {
  spec mine = old index.contents
  claim if index.agrees { old index.agrees }
  claim if succeeds and index.agrees and is_in_order(mine) {
    lists(result.with_exit, name => meaning.has_exit(mine, name))
      and lists(result.cut_off, name => meaning.is_cut_off(mine, name))
      and lists(result.closed_tunnels, name => meaning.is_closed(mine, name))
  }

  (with_exit, cut_off) = all_areas(edit index)
  Status { with_exit, cut_off, closed_tunnels: closed_tunnels(edit index) }
}

// Returns the work areas that have a way out, and then those that don't.
fn all_areas(edit index: Index) -> (List<Text>, List<Text>) {
  spec mine = old index.contents
  claim if index.agrees { old index.agrees }
  claim if succeeds and index.agrees and is_in_order(mine) {
    lists(result.0, name => meaning.has_exit(mine, name))
      and lists(result.1, name => meaning.is_cut_off(mine, name))
  }

  places = index.all_places()
  spec agreed = index.agrees
  var with_exit = List<Text>(), cut_off = List<Text>()
  for done, place in places {
    invariant if index.agrees { agreed }
    invariant if index.agrees and is_in_order(mine) {
      every name: Text {
        times = if meaning.area_named(mine, name) is some(area) {
          places[..done].count_of(area)
        } else {
          0
        }

        with_exit.count_of(name) == if meaning.has_exit(mine, name) { times } else { 0 }
          and cut_off.count_of(name) == if meaning.is_cut_off(mine, name) { times } else { 0 }
      }
    }

    if kind_of(edit index, place) != :area { continue }
    edit names = if reaches_exit(edit index, place) { with_exit } else { cut_off }
    names.push(index.place_name(place))
  }

  with_exit.sort()
  cut_off.sort()
  (with_exit, cut_off)
}

fn closed_tunnels(edit index: Index) -> List<Text> {
  spec mine = old index.contents
  claim if index.agrees { old index.agrees }
  claim if succeeds and index.agrees and is_in_order(mine) {
    lists(result, name => meaning.is_closed(mine, name))
  }

  tunnels = index.all_tunnels()
  spec agreed = index.agrees
  var names = List<Text>()
  for done, tunnel in tunnels {
    invariant if index.agrees { agreed }
    invariant if index.agrees and is_in_order(mine) {
      every name: Text {
        names.count_of(name)
          == if meaning.is_closed(mine, name) {
            tunnels[..done].count_of(mine.tunnels[name])
          } else {
            0
          }
      }
    }

    if index.state_of(tunnel) == :closed { names.push(index.tunnel_name(tunnel)) }
  }

  names.sort()
  names
}
