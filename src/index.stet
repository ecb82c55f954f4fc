// The index as the forest and the mine see it: places, tunnels and tours, with no addresses.
//
// The pager is private, so these methods are their only way to the pages.
import ./pager { Address, Pager }
import ./records { Place, State, Tunnel }
import ./tours { Capacity, Tally, Tour, Wanted }

// One of a tunnel's two ends.
pub data End { tunnel: Tunnel, is_first: Bool }

pub fn End.first(tunnel: Tunnel) -> End { End { tunnel, is_first: true } }
pub fn End.second(tunnel: Tunnel) -> End { End { tunnel, is_first: false } }
pub fn End.opposite(self) -> End { End { tunnel: @tunnel, is_first: not @is_first } }

// A tour stops at places, and at the ends where it enters a tunnel.
pub type Stop = place(Place) | end(End)

pub type Index { pager: Pager }

// Returns the index of a mine that has nothing in it.
pub fn Index.new(capacity: Capacity = tours.max_capacity) -> Index {
  var pager = Pager.new()
  pager.set_header(:node_capacity, u32(capacity))
  Index { pager }
}

pub fn Index.open(take pager: Pager) -> Index { Index { pager } }

pub fn Index.into_pager(take self) -> Pager { take @pager }

pub fn Index.verify_pages(edit self) { @pager.verify_pages() }

fn End.record(self) -> records.End {
  (first, second) = @tunnel.ends()
  if @is_first { first } else { second }
}

fn Index.end_at(edit self, record: records.End?) -> End? {
  found = try record
  tunnel = found.tunnel(edit @pager)
  End { tunnel, is_first: found == tunnel.ends().0 }
}

fn Stop.address(self) -> Address {
  match self {
    :place(place) => place.stop()
    :end(end) => end.record().stop()
  }
}

// Places

// The new place is a junction, on a tour of its own.
pub fn Index.add_place(edit self, name: Str) -> Place {
  place = records.add_place(edit @pager, name)
  _ = tours.single(edit @pager, place.stop(), Tally { places: 1 })
  place
}

pub fn Index.find_place(edit self, name: Str) -> Place? { records.find_place(edit @pager, name) }

pub fn Index.all_places(edit self) -> List<Place> { records.all_places(edit @pager) }

pub fn Index.place_name(edit self, place: Place) -> Text { place.name(edit @pager) }

pub fn Index.tally_of(edit self, place: Place) -> Tally {
  tours.tally_of(edit @pager, place.stop())
}

pub fn Index.retally(edit self, place: Place, change: fn(Tally) -> Tally) {
  tours.retally(edit @pager, place.stop(), change)
}

// Tunnels

// The new tunnel is closed.
pub fn Index.add_tunnel(edit self, name: Str, from: Place, to: Place) -> Tunnel {
  records.add_tunnel(edit @pager, name, from, to)
}

pub fn Index.find_tunnel(edit self, name: Str) -> Tunnel? { records.find_tunnel(edit @pager, name) }

pub fn Index.all_tunnels(edit self) -> List<Tunnel> { records.all_tunnels(edit @pager) }

pub fn Index.tunnel_name(edit self, tunnel: Tunnel) -> Text { tunnel.name(edit @pager) }

pub fn Index.state_of(edit self, tunnel: Tunnel) -> State { tunnel.state(edit @pager) }

pub fn Index.set_state(edit self, tunnel: Tunnel, state: State) {
  tunnel.set_state(edit @pager, state)
}

pub fn Index.place_at(edit self, end: End) -> Place { end.record().place(edit @pager) }

pub fn Index.places_of(edit self, tunnel: Tunnel) -> (Place, Place) {
  (@place_at(End.first(tunnel)), @place_at(End.second(tunnel)))
}

// Each place's list of spare ends

pub fn Index.first_spare(edit self, place: Place) -> End? {
  @end_at(place.first_spare(edit @pager))
}

pub fn Index.next_spare(edit self, end: End) -> End? {
  @end_at(end.record().next_spare(edit @pager))
}

pub fn Index.add_to_spares(edit self, end: End) { end.record().add_to_spares(edit @pager) }

pub fn Index.remove_from_spares(edit self, end: End) {
  end.record().remove_from_spares(edit @pager)
}

// Tours

pub fn Index.single(edit self, end: End) -> Tour {
  tours.single(edit @pager, end.record().stop(), Tally {})
}

pub fn Index.tour_of(edit self, stop: Stop) -> Tour { tours.tour_of(edit @pager, stop.address()) }

pub fn Index.total(edit self, tour: Tour) -> Tally { tours.total(edit @pager, tour) }

pub fn Index.join(edit self, left: Tour?, right: Tour?) -> Tour? {
  tours.join(edit @pager, left, right)
}

pub fn Index.split_before(edit self, stop: Stop) -> (Tour?, Tour?) {
  tours.split_before(edit @pager, stop.address())
}

pub fn Index.split_around(edit self, stop: Stop) -> (Tour?, Tour?) {
  tours.split_around(edit @pager, stop.address())
}

// Only places have areas or spare ends, so these are the walks that never stop at an end.
pub type WantedPlaces = Wanted where it != :all

// Goes through the wanted places of a tour, in order. The tour mustn't change meanwhile.
pub type Walk { stops: tours.Walk }

pub fn Walk.new(tour: Tour, wanted: WantedPlaces) -> Walk {
  Walk { stops: tours.walk(tour, wanted) }
}

pub fn Index.next_place(edit self, edit walk: Walk) -> Place? {
  records.place_at(try walk.stops.next_stop(edit @pager))
}
