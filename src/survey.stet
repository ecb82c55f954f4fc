// All of a mine's places and tunnels, in memory. The index can't list the tunnels at a place, so a
// search for ways out works on this.
import ./edits { Kind }
import ./index { Index }
import ./mine
import ./records { Place, Tunnel }
import ./routes { Link }

// A walk through one tunnel, and where it comes out.
pub data Leg { tunnel: Tunnel, to: Place }

// `legs` has one for each tunnel that ends here, open or closed.
pub data Site { name: Text, kind: Kind, legs: List<Leg> = [] }

pub data Passage { name: Text, link: Link, is_open: Bool }

pub data Survey { places: Map<Place, Site>, tunnels: Map<Tunnel, Passage> }

pub fn Survey.of(edit index: Index) -> Survey {
  var places = Map<Place, Site>(), tunnels = Map<Tunnel, Passage>()
  for place in index.all_places() {
    places[place] = Site { name: index.place_name(place), kind: mine.kind_of(edit index, place) }
  }

  for tunnel in index.all_tunnels() {
    (from, to) = index.places_of(tunnel)
    is_open = index.state_of(tunnel) != :closed
    tunnels[tunnel] = Passage { name: index.tunnel_name(tunnel), link: Link { from, to }, is_open }
    places[from].legs.push(Leg { tunnel, to })
    places[to].legs.push(Leg { tunnel, to: from })
  }

  Survey { places, tunnels }
}

pub fn Survey.is_exit(self, place: Place) -> Bool { @places.get(place)?.kind == :exit }

pub fn Survey.is_open(self, tunnel: Tunnel) -> Bool { @tunnels[tunnel].is_open }

pub fn Survey.exits(self) -> List<Place> {
  @places.filter_map((place, site) => if site.kind == :exit { place } else { none })
}

pub fn Survey.open_legs(self, place: Place) -> List<Leg> {
  @places[place].legs.filter(leg => @is_open(leg.tunnel))
}
