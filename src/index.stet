// The index as the forest and the mine see it: places, tunnels and tours, with no addresses.
//
// The pager is private, so these methods are their only way to the pages. Each one notes what it
// did and what it answered, so that a proof can compare that with the model in specs/contents.stet.
import ./pager { Address, Pager }
import ./records { Place, State, Tunnel }
import ./specs/contents { Contents }
import ./tours { Capacity, Tally, Tour, Wanted }

// One of a tunnel's two ends.
pub data End { tunnel: Tunnel, is_first: Bool }

pub fn End.first(tunnel: Tunnel) -> End { End { tunnel, is_first: true } }
pub fn End.second(tunnel: Tunnel) -> End { End { tunnel, is_first: false } }
pub fn End.opposite(self) -> End { End { tunnel: @tunnel, is_first: not @is_first } }

// A tour stops at places, and at the ends where it enters a tunnel.
pub type Stop = place(Place) | end(End)

// A call that only reads, with its arguments and then its result.
pub type Answer =
  | found_place(Text, Place?)
  | all_places(List<Place>)
  | place_name(Place, Text)
  | tally(Place, Tally)
  | found_tunnel(Text, Tunnel?)
  | all_tunnels(List<Tunnel>)
  | tunnel_name(Tunnel, Text)
  | state(Tunnel, State)
  | place_at(End, Place)
  | first_spare(Place, End?)
  | next_spare(End, End?)
  | tour(Stop, Tour)
  | total(Tour, Tally)
  | next_place(tour: Tour, wanted: Wanted, visited: Place?, next: Place?)

pub type Change =
  | place_added(Text, Place, Tour)
  | retallied(place: Place, before: Tally, after: Tally)
  | tunnel_added(name: Text, tunnel: Tunnel, from: Place, to: Place)
  | state_set(Tunnel, State)
  | places_set(tunnel: Tunnel, from: Place, to: Place)
  | spare_added(End)
  | spare_removed(End)
  | single(End, Tour)
  | joined(left: Tour?, right: Tour?, joined: Tour?)
  | split(stop: Stop, keeps_stop: Bool, left: Tour?, right: Tour?)

type Call = answer(Answer) | change(Change)

pub type Index {
  pager: Pager,
  // What the model holds, and whether it has explained every result so far. The claims about the
  // forest and the mine all have that as a condition.
  pub readonly contents: ProofOnly<Contents> = proof_only(Contents {}),
  pub readonly agrees: ProofOnly<Bool> = proof_only(true),
  // A test can't read those two, so it has the calls kept here, and works them out again.
  calls: List<Call>? = none,
}
  claim every pub method {
    if @agrees { old @agrees }
  }

// Returns the index of a mine that has nothing in it.
pub fn Index.new(capacity: Capacity = tours.max_capacity) -> Index {
  claim if succeeds { result.agrees and identical(result.contents, Contents {}) }

  var pager = Pager.new()
  pager.set_header(:node_capacity, u32(capacity))
  Index { pager }
}

// A proof can't see what earlier runs saved, so this doesn't fill in `contents`. No code can depend
// on that field, and the claims are proved for all its values, including the one that was saved.
pub fn Index.open(take pager: Pager) -> Index { Index { pager } }

pub fn Index.into_pager(take self) -> Pager { take @pager }

pub fn Index.verify_pages(edit self) { @pager.verify_pages() }

fn End.record(self) -> records.End {
  (first, second) = @tunnel.ends()
  if @is_first { first } else { second }
}

fn Index.end_at(edit self, record: records.End?) -> End? {
  found = try record
  tunnel = found.tunnel(edit @pager)
  End { tunnel, is_first: found == tunnel.ends().0 }
}

fn Stop.address(self) -> Address {
  match self {
    :place(place) => place.stop()
    :end(end) => end.record().stop()
  }
}

pub spec fn Index.has_agreed(self, before: Contents) -> Bool { @agrees and not before.is_misused }

pub spec fn Index.has_only_new_tours(self, before: Contents) -> Bool {
  identical(@contents, Contents { ..before, layout: @contents.layout })
    and @contents.layout.is_well_formed()
}

spec fn Index.has_answered(self, answer: Answer) -> Bool {
  if @has_agreed(@contents) { @contents.explains_answer(answer) }
}

spec fn Index.has_made(self, before: Contents, change: Change) -> Bool {
  identical(@contents, before.after(change))
    and if @has_agreed(before) { before.explains_change(change) }
}

fn Index.note_answer(edit self, take answer: Answer) {
  @agrees = proof_only(@agrees and (@contents.is_misused or @contents.explains_answer(answer)))
  if edit @calls is some(calls) { calls.push(:answer(answer)) }
}

fn Index.note_change(edit self, take change: Change) {
  @agrees = proof_only(@agrees and (@contents.is_misused or @contents.explains_change(change)))
  @contents = proof_only(@contents.after(change))
  if edit @calls is some(calls) { calls.push(:change(change)) }
}

// Places

// The new place is a junction, on a tour of its own.
pub fn Index.add_place(edit self, name: Str) -> Place {
  claim if succeeds {
    any tour: Tour { @has_made(old @contents, :place_added(name, result, tour)) }
  }

  place = records.add_place(edit @pager, name)
  tour = tours.single(edit @pager, place.stop(), Tally { places: 1 })
  @note_change(:place_added(name, place, tour))
  place
}

pub fn Index.find_place(edit self, name: Str) -> Place? {
  claim if succeeds { @has_answered(:found_place(name, result)) }

  place = records.find_place(edit @pager, name)
  @note_answer(:found_place(name, place))
  place
}

pub fn Index.all_places(edit self) -> List<Place> {
  claim if succeeds { @has_answered(:all_places(result)) }

  places = records.all_places(edit @pager)
  @note_answer(:all_places(places))
  places
}

pub fn Index.place_name(edit self, place: Place) -> Text {
  claim if succeeds { @has_answered(:place_name(place, result)) }

  name = place.name(edit @pager)
  @note_answer(:place_name(place, name))
  name
}

pub fn Index.tally_of(edit self, place: Place) -> Tally {
  claim if succeeds { @has_answered(:tally(place, result)) }

  tally = tours.tally_of(edit @pager, place.stop())
  @note_answer(:tally(place, tally))
  tally
}

pub fn Index.retally(edit self, place: Place, change: fn(Tally) -> Tally) {
  before = tours.retally(edit @pager, place.stop(), change)
  @note_change(:retallied(place, before, change(before)))
}

// Tunnels

// The new tunnel is closed.
pub fn Index.add_tunnel(edit self, name: Str, from: Place, to: Place) -> Tunnel {
  claim if succeeds {
    @has_made(old @contents, :tunnel_added(name, result, from, to))
  }

  tunnel = records.add_tunnel(edit @pager, name, from, to)
  @note_change(:tunnel_added(name, tunnel, from, to))
  tunnel
}

pub fn Index.find_tunnel(edit self, name: Str) -> Tunnel? {
  claim if succeeds { @has_answered(:found_tunnel(name, result)) }

  tunnel = records.find_tunnel(edit @pager, name)
  @note_answer(:found_tunnel(name, tunnel))
  tunnel
}

pub fn Index.all_tunnels(edit self) -> List<Tunnel> {
  claim if succeeds { @has_answered(:all_tunnels(result)) }

  tunnels = records.all_tunnels(edit @pager)
  @note_answer(:all_tunnels(tunnels))
  tunnels
}

pub fn Index.tunnel_name(edit self, tunnel: Tunnel) -> Text {
  claim if succeeds { @has_answered(:tunnel_name(tunnel, result)) }

  name = tunnel.name(edit @pager)
  @note_answer(:tunnel_name(tunnel, name))
  name
}

pub fn Index.state_of(edit self, tunnel: Tunnel) -> State {
  claim if succeeds { @has_answered(:state(tunnel, result)) }

  state = tunnel.state(edit @pager)
  @note_answer(:state(tunnel, state))
  state
}

pub fn Index.set_state(edit self, tunnel: Tunnel, state: State) {
  claim if succeeds { @has_made(old @contents, :state_set(tunnel, state)) }

  tunnel.set_state(edit @pager, state)
  @note_change(:state_set(tunnel, state))
}

pub fn Index.place_at(edit self, end: End) -> Place {
  claim if succeeds { @has_answered(:place_at(end, result)) }

  place = end.record().place(edit @pager)
  @note_answer(:place_at(end, place))
  place
}

pub fn Index.places_of(edit self, tunnel: Tunnel) -> (Place, Place) {
  (@place_at(End.first(tunnel)), @place_at(End.second(tunnel)))
}

// The tunnel has to be closed, so that no tour or list of spares has it at its old places.
pub fn Index.set_places(edit self, tunnel: Tunnel, from: Place, to: Place) {
  claim if succeeds { @has_made(old @contents, :places_set(tunnel, from, to)) }

  tunnel.set_places(edit @pager, from, to)
  @note_change(:places_set(tunnel, from, to))
}

// Each place's list of spare ends

pub fn Index.first_spare(edit self, place: Place) -> End? {
  claim if succeeds { @has_answered(:first_spare(place, result)) }

  first = @end_at(place.first_spare(edit @pager))
  @note_answer(:first_spare(place, first))
  first
}

pub fn Index.next_spare(edit self, end: End) -> End? {
  claim if succeeds { @has_answered(:next_spare(end, result)) }

  next = @end_at(end.record().next_spare(edit @pager))
  @note_answer(:next_spare(end, next))
  next
}

pub fn Index.add_to_spares(edit self, end: End) {
  claim if succeeds { @has_made(old @contents, :spare_added(end)) }

  end.record().add_to_spares(edit @pager)
  @note_change(:spare_added(end))
}

pub fn Index.remove_from_spares(edit self, end: End) {
  claim if succeeds { @has_made(old @contents, :spare_removed(end)) }

  end.record().remove_from_spares(edit @pager)
  @note_change(:spare_removed(end))
}

// Tours

pub fn Index.single(edit self, end: End) -> Tour {
  claim if succeeds { @has_made(old @contents, :single(end, result)) }

  tour = tours.single(edit @pager, end.record().stop(), Tally {})
  @note_change(:single(end, tour))
  tour
}

pub fn Index.tour_of(edit self, stop: Stop) -> Tour {
  claim if succeeds { @has_answered(:tour(stop, result)) }

  tour = tours.tour_of(edit @pager, stop.address())
  @note_answer(:tour(stop, tour))
  tour
}

pub fn Index.total(edit self, tour: Tour) -> Tally {
  claim if succeeds { @has_answered(:total(tour, result)) }

  total = tours.total(edit @pager, tour)
  @note_answer(:total(tour, total))
  total
}

pub fn Index.join(edit self, left: Tour?, right: Tour?) -> Tour? {
  claim if succeeds { @has_made(old @contents, :joined(left, right, result)) }

  joined = tours.join(edit @pager, left, right)
  @note_change(:joined(left, right, joined))
  joined
}

pub fn Index.split_before(edit self, place: Place) -> (Tour?, Tour?) {
  claim if succeeds {
    @has_made(old @contents, :split(:place(place), true, result.0, result.1))
  }

  (left, right) = tours.split_before(edit @pager, place.stop())
  @note_change(:split(:place(place), keeps_stop: true, left, right))
  (left, right)
}

pub fn Index.split_around(edit self, end: End) -> (Tour?, Tour?) {
  claim if succeeds {
    @has_made(old @contents, :split(:end(end), false, result.0, result.1))
  }

  (left, right) = tours.split_around(edit @pager, end.record().stop())
  @note_change(:split(:end(end), keeps_stop: false, left, right))
  (left, right)
}

// Only places have areas or spare ends, so these are the scans that never stop at an end.
pub type WantedPlaces = Wanted where it != :all

// Goes through the wanted places of a tour, in order.
pub type Scan {
  stops: tours.Scan,
  pub readonly tour: Tour,
  pub readonly wanted: Wanted,
  pub readonly visited: Place? = none,  // the latest
  pub readonly began_with: ProofOnly<Contents>,
}

pub fn Index.scan(self, tour: Tour, wanted: WantedPlaces) -> Scan {
  Scan { stops: tours.scan(tour, wanted), tour, wanted, began_with: @contents }
}

pub fn Index.next_place(edit self, edit scan: Scan) -> Place? {
  // Nothing may change during a scan.
  proved require identical(@contents, scan.began_with)
  claim if succeeds {
    @has_answered(:next_place(scan.tour, scan.wanted, old scan.visited, result))
      and scan.visited == (result else old scan.visited)
  }

  next = scan.stops.next_stop(edit @pager).map(stop => records.place_at(stop))
  @note_answer(:next_place(scan.tour, scan.wanted, scan.visited, next))
  scan.visited = next else scan.visited
  next
}
