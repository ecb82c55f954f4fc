// How places and tunnels are laid out in the index.
import ./catalog { Catalog }
import ./pager { Address, Pager }
import ./tours { Stop }

pub type Place = distinct Address
pub type Tunnel = distinct Address

// The places that a tunnel joins.
pub data Link { from: Place, to: Place }

// One of a tunnel's two ends.
pub type End = distinct Address

// The order of the cases in these three types is part of the file format.

// An open tunnel is either in its region's spanning tree, or spare.
pub type State = closed | spare | in_tree

// A place and an end are both stops on a tour, so each begins with the word that a stop needs.
type PlaceField = stop | first_spare

type EndField =
  | stop
  | place
  | tunnel
  | next_spare
  | spare_link  // the address of the word that points to this end, in its place's list of spares

// A tunnel is its state, and then its two ends.
const end_words = u32(EndField.all.size)

const places = Catalog { root: :places, field_count: u32(PlaceField.all.size) }
const tunnels = Catalog { root: :tunnels, field_count: 1 + 2 * end_words }

fn Place.at(self, field: PlaceField) -> Address { Address(self) + u32(Int(field)) }
fn End.at(self, field: EndField) -> Address { Address(self) + u32(Int(field)) }

pub fn add_place(edit pager: Pager, name: Str) -> Place { Place(places.add(edit pager, name)) }

pub fn find_place(edit pager: Pager, name: Str) -> Place? {
  Place(try places.find(edit pager, name))
}

pub fn all_places(edit pager: Pager) -> List<Place> {
  places.records(edit pager).map(it => Place(it))
}

pub fn Place.name(self, edit pager: Pager) -> Text { places.name(edit pager, Address(self)) }

pub fn Place.stop(self) -> Stop { @at(:stop) }

pub fn place_at(stop: Stop) -> Place { Place(stop) }

// The new tunnel is closed.
pub fn add_tunnel(edit pager: Pager, name: Str, from: Place, to: Place) -> Tunnel {
  tunnel = Tunnel(tunnels.add(edit pager, name))
  (first, second) = tunnel.ends()
  for end in [first, second] { pager.set(end.at(:tunnel), Address(tunnel)) }
  tunnel.set_places(edit pager, from, to)
  tunnel
}

pub fn find_tunnel(edit pager: Pager, name: Str) -> Tunnel? {
  Tunnel(try tunnels.find(edit pager, name))
}

pub fn all_tunnels(edit pager: Pager) -> List<Tunnel> {
  tunnels.records(edit pager).map(it => Tunnel(it))
}

pub fn Tunnel.name(self, edit pager: Pager) -> Text { tunnels.name(edit pager, Address(self)) }

pub fn Tunnel.state(self, edit pager: Pager) -> State { State.all[pager.get(Address(self))] }

pub fn Tunnel.set_state(self, edit pager: Pager, state: State) {
  pager.set(Address(self), u32(Int(state)))
}

pub fn Tunnel.ends(self) -> (End, End) {
  (End(Address(self) + 1), End(Address(self) + 1 + end_words))
}

pub fn Tunnel.set_places(self, edit pager: Pager, from: Place, to: Place) {
  (first, second) = @ends()
  pager.set(first.at(:place), Address(from))
  pager.set(second.at(:place), Address(to))
}

// The step of a tour that enters the tunnel at this end.
pub fn End.stop(self) -> Stop { @at(:stop) }

pub fn End.place(self, edit pager: Pager) -> Place { Place(pager.get(@at(:place))) }

pub fn End.tunnel(self, edit pager: Pager) -> Tunnel { Tunnel(pager.get(@at(:tunnel))) }

// Each place has a linked list of the ends that spare tunnels have there.

fn linked_end(edit pager: Pager, link: Address) -> End? {
  end = pager.get(link)
  if end == 0 { none } else { End(end) }
}

fn set_link(edit pager: Pager, link: Address, target: End?) {
  end = target else return pager.set(link, 0)
  pager.set(link, Address(end))
  pager.set(end.at(:spare_link), link)
}

pub fn Place.first_spare(self, edit pager: Pager) -> End? {
  linked_end(edit pager, @at(:first_spare))
}

pub fn End.next_spare(self, edit pager: Pager) -> End? { linked_end(edit pager, @at(:next_spare)) }

pub fn End.add_to_spares(self, edit pager: Pager) {
  place = @place(edit pager)
  set_link(edit pager, @at(:next_spare), place.first_spare(edit pager))
  set_link(edit pager, place.at(:first_spare), self)
}

pub fn End.remove_from_spares(self, edit pager: Pager) {
  set_link(edit pager, pager.get(@at(:spare_link)), @next_spare(edit pager))
}
