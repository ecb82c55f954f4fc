// A mine's edits and questions, by name, with the work areas that each edit affects.
import ./edits { Edit, Kind, Name, Outcome, Refusal, Report }
import ./forest
import ./index { Index }
import ./records { Place, Tunnel }
import ./tours { Tally }

fn place_named(edit index: Index, name: Name) -> Place {
  index.find_place(name) else fail Refusal.unknown_place(name)
}

fn tunnel_named(edit index: Index, name: Name) -> Tunnel {
  index.find_tunnel(name) else fail Refusal.unknown_tunnel(name)
}

pub fn are_connected(edit index: Index, first: Name, second: Name) -> Bool {
  forest.are_connected(edit index, place_named(edit index, first), place_named(edit index, second))
}

fn reaches_exit(edit index: Index, place: Place) -> Bool {
  index.total(forest.region_of(edit index, place)).exits > 0
}

// Returns the work areas in this place's region, in order of name.
fn areas_around(edit index: Index, place: Place) -> List<Text> {
  var names = List<Text>(), walk = index.walk(forest.region_of(edit index, place), :areas)
  while index.next_place(edit walk) is some(area) { names.push(index.place_name(area)) }

  names.sort()
  names
}

// Returns the work areas whose only way out would be this closed tunnel. They are the ones that
// its closing has cut off, and that its opening would reconnect.
fn areas_depending_on(edit index: Index, tunnel: Tunnel) -> List<Text> {
  (from, to) = index.places_of(tunnel)
  match (reaches_exit(edit index, from), reaches_exit(edit index, to)) {
    (true, false) => areas_around(edit index, to)
    (false, true) => areas_around(edit index, from)
    (true, true) | (false, false) => []
  }
}

fn open(edit index: Index, tunnel: Tunnel) -> Report? {
  if index.state_of(tunnel) != :closed { return none }
  reconnected = areas_depending_on(edit index, tunnel)
  match forest.open(edit index, tunnel) {
    :joined => Report { outcome: :regions_joined, reconnected }
    :already_joined => Report { outcome: :spare_opened }
  }
}

fn close(edit index: Index, tunnel: Tunnel) -> Report? {
  if index.state_of(tunnel) == :closed { return none }
  match forest.close(edit index, tunnel) {
    :was_spare => Report { outcome: :spare_closed }
    :replaced(by) => Report { outcome: :replaced(index.tunnel_name(by)) }
    :split => Report { outcome: :region_split, cut_off: areas_depending_on(edit index, tunnel) }
  }
}

// Adding a tunnel again changes nothing, and so doesn't reopen one that has closed since.
fn add_tunnel(edit index: Index, name: Name, from: Name, to: Name) -> Report? {
  (start, end) = (place_named(edit index, from), place_named(edit index, to))
  if start == end { fail Refusal.same_place_twice(name) }
  if index.find_tunnel(name) is some(known) {
    (first, second) = index.places_of(known)
    if (first, second) == (start, end) or (first, second) == (end, start) { return none }
    fail Refusal.tunnel_goes_elsewhere(name, index.place_name(first), index.place_name(second))
  }

  open(edit index, index.add_tunnel(name, start, end))
}

pub fn kind_of(edit index: Index, place: Place) -> Kind {
  tally = index.tally_of(place)
  if tally.exits > 0 { :exit } else if tally.areas > 0 { :area } else { :junction }
}

fn set_kind(edit index: Index, place: Place, kind: Kind, take outcome: Outcome) -> Report {
  had_exit = reaches_exit(edit index, place)
  (areas, exits) = (u32(Int(kind == :area)), u32(Int(kind == :exit)))
  index.retally(place, tally => Tally { ..tally, areas, exits })

  match (had_exit, reaches_exit(edit index, place)) {
    (true, false) => Report { outcome, cut_off: areas_around(edit index, place) }
    (false, true) => Report { outcome, reconnected: areas_around(edit index, place) }
    (false, false) if kind == :area => Report { outcome, cut_off: [index.place_name(place)] }
    (false, false) | (true, true) => Report { outcome }
  }
}

fn set_place(edit index: Index, kind: Kind, name: Name) -> Report? {
  known = index.find_place(name)
    else return set_kind(edit index, index.add_place(name), kind, :place_added)

  if kind_of(edit index, known) == kind { return none }
  set_kind(edit index, known, kind, :kind_changed)
}

// Returns none if the mine was already as the edit would leave it. A refusal changes nothing, but
// after any other failure the edit may be half done, and the index has to be dropped.
pub fn apply(edit index: Index, change: Edit) -> Report? {
  // A split is only reported if the forest declared one, and no failure of a closing is hidden.
  claim if succeeds and result is some(report) and report.outcome is :region_split {
    forest.close returned :split
  }

  claim if succeeds { forest.close never failed }

  match change {
    :place(kind, name) => set_place(edit index, kind, name)
    :tunnel(name, from, to) => add_tunnel(edit index, name, from, to)
    :open(name) => open(edit index, tunnel_named(edit index, name))
    :close(name) => close(edit index, tunnel_named(edit index, name))
  }
}

// Each list is in order of name.
pub data Status { with_exit: List<Text>, cut_off: List<Text>, closed_tunnels: List<Text> }

pub fn status(edit index: Index) -> Status {
  var status = Status { with_exit: [], cut_off: [], closed_tunnels: [] }
  for place in index.all_places() {
    if kind_of(edit index, place) != :area { continue }
    edit names = if reaches_exit(edit index, place) { status.with_exit } else { status.cut_off }
    names.push(index.place_name(place))
  }

  for tunnel in index.all_tunnels() {
    if index.state_of(tunnel) == :closed { status.closed_tunnels.push(index.tunnel_name(tunnel)) }
  }

  status.with_exit.sort()
  status.cut_off.sort()
  status.closed_tunnels.sort()
  status
}
