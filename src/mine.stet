// A mine's edits and questions, by name, with the work areas that each edit affects.
import ./edits { Edit, Kind, Name, Outcome, Refusal, Report }
import ./forest
import ./pager { Pager }
import ./records { Place, Tunnel }
import ./tours { Capacity, Tally }

// Returns the index of a mine that has nothing in it.
pub fn new_index(capacity: Capacity = tours.max_capacity) -> Pager {
  var pager = Pager.new()
  pager.set_header(:node_capacity, u32(capacity))
  pager
}

fn place_named(edit pager: Pager, name: Name) -> Place {
  records.find_place(edit pager, name) else fail Refusal.unknown_place(name)
}

fn tunnel_named(edit pager: Pager, name: Name) -> Tunnel {
  records.find_tunnel(edit pager, name) else fail Refusal.unknown_tunnel(name)
}

pub fn are_connected(edit pager: Pager, first: Name, second: Name) -> Bool {
  forest.are_connected(edit pager, place_named(edit pager, first), place_named(edit pager, second))
}

fn reaches_exit(edit pager: Pager, place: Place) -> Bool {
  tours.total(edit pager, forest.region_of(edit pager, place)).exits > 0
}

// Returns the work areas in this place's region, in order of name.
fn areas_around(edit pager: Pager, place: Place) -> List<Text> {
  var names = List<Text>(), walk = tours.walk(forest.region_of(edit pager, place), :areas)
  while walk.next_stop(edit pager) is some(stop) {
    names.push(records.place_at(stop).name(edit pager))
  }

  names.sort()
  names
}

// Returns the work areas whose only way out would be this closed tunnel. They are the ones that
// its closing has cut off, and that its opening would reconnect.
fn areas_depending_on(edit pager: Pager, tunnel: Tunnel) -> List<Text> {
  (from, to) = tunnel.places(edit pager)
  match (reaches_exit(edit pager, from), reaches_exit(edit pager, to)) {
    (true, false) => areas_around(edit pager, to)
    (false, true) => areas_around(edit pager, from)
    (true, true) | (false, false) => []
  }
}

fn open(edit pager: Pager, tunnel: Tunnel) -> Report? {
  if tunnel.state(edit pager) != :closed { return none }
  reconnected = areas_depending_on(edit pager, tunnel)
  match forest.open(edit pager, tunnel) {
    :joined => Report { outcome: :regions_joined, reconnected }
    :already_joined => Report { outcome: :spare_opened }
  }
}

fn close(edit pager: Pager, tunnel: Tunnel) -> Report? {
  if tunnel.state(edit pager) == :closed { return none }
  match forest.close(edit pager, tunnel) {
    :was_spare => Report { outcome: :spare_closed }
    :replaced(by) => Report { outcome: :replaced(by.name(edit pager)) }
    :split => Report { outcome: :region_split, cut_off: areas_depending_on(edit pager, tunnel) }
  }
}

// Adding a tunnel again changes nothing, and so doesn't reopen one that has closed since.
fn add_tunnel(edit pager: Pager, name: Name, from: Name, to: Name) -> Report? {
  (start, end) = (place_named(edit pager, from), place_named(edit pager, to))
  if start == end { fail Refusal.same_place_twice(name) }
  if records.find_tunnel(edit pager, name) is some(known) {
    (first, second) = known.places(edit pager)
    if (first, second) == (start, end) or (first, second) == (end, start) { return none }
    fail Refusal.tunnel_goes_elsewhere(name, first.name(edit pager), second.name(edit pager))
  }

  open(edit pager, records.add_tunnel(edit pager, name, start, end))
}

pub fn kind_of(edit pager: Pager, place: Place) -> Kind {
  tally = tours.tally_of(edit pager, place.stop())
  if tally.exits > 0 { :exit } else if tally.areas > 0 { :area } else { :junction }
}

fn set_kind(edit pager: Pager, place: Place, kind: Kind, take outcome: Outcome) -> Report {
  had_exit = reaches_exit(edit pager, place)
  (areas, exits) = (u32(Int(kind == :area)), u32(Int(kind == :exit)))
  tours.retally(edit pager, place.stop(), tally => Tally { ..tally, areas, exits })

  match (had_exit, reaches_exit(edit pager, place)) {
    (true, false) => Report { outcome, cut_off: areas_around(edit pager, place) }
    (false, true) => Report { outcome, reconnected: areas_around(edit pager, place) }
    (false, false) if kind == :area => Report { outcome, cut_off: [place.name(edit pager)] }
    (false, false) | (true, true) => Report { outcome }
  }
}

fn set_place(edit pager: Pager, kind: Kind, name: Name) -> Report? {
  known = records.find_place(edit pager, name)
    else return set_kind(edit pager, forest.add_place(edit pager, name), kind, :place_added)

  if kind_of(edit pager, known) == kind { return none }
  set_kind(edit pager, known, kind, :kind_changed)
}

// Returns none if the mine was already as the edit would leave it. A refusal changes nothing, but
// after any other failure the edit may be half done, and the pager has to be dropped.
pub fn apply(edit pager: Pager, change: Edit) -> Report? {
  // A split is only reported if the forest declared one, and no failure of a closing is hidden.
  claim if succeeds and result is some(report) and report.outcome is :region_split {
    forest.close returned :split
  }

  claim if succeeds { forest.close never failed }

  match change {
    :place(kind, name) => set_place(edit pager, kind, name)
    :tunnel(name, from, to) => add_tunnel(edit pager, name, from, to)
    :open(name) => open(edit pager, tunnel_named(edit pager, name))
    :close(name) => close(edit pager, tunnel_named(edit pager, name))
  }
}

// Each list is in order of name.
pub data Status { with_exit: List<Text>, cut_off: List<Text>, closed_tunnels: List<Text> }

pub fn status(edit pager: Pager) -> Status {
  var status = Status { with_exit: [], cut_off: [], closed_tunnels: [] }
  for place in records.all_places(edit pager) {
    if kind_of(edit pager, place) != :area { continue }
    edit names = if reaches_exit(edit pager, place) { status.with_exit } else { status.cut_off }
    names.push(place.name(edit pager))
  }

  for tunnel in records.all_tunnels(edit pager) {
    if tunnel.state(edit pager) == :closed { status.closed_tunnels.push(tunnel.name(edit pager)) }
  }

  status.with_exit.sort()
  status.cut_off.sort()
  status.closed_tunnels.sort()
  status
}
