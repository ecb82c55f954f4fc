// All of a mine's places and tunnels, in memory. The index can't list the tunnels at a place, so a
// search for ways out works on this.
import ./edits { Kind }
import ./index { Index }
import ./mine
import ./records { Place, Tunnel }

// A walk through one tunnel, and where it comes out.
pub data Leg { tunnel: Tunnel, to: Place, is_open: Bool }

// `legs` has one for each tunnel that ends here.
pub data Site { name: Text, kind: Kind, legs: List<Leg> = [] }

pub data Survey { places: Map<Place, Site>, tunnel_names: Map<Tunnel, Text> }

pub fn Survey.of(edit index: Index) -> Survey {
  var places = Map<Place, Site>(), tunnel_names = Map<Tunnel, Text>()
  for place in index.all_places() {
    places[place] = Site { name: index.place_name(place), kind: mine.kind_of(edit index, place) }
  }

  for tunnel in index.all_tunnels() {
    (from, to) = index.places_of(tunnel)
    is_open = index.state_of(tunnel) != :closed
    tunnel_names[tunnel] = index.tunnel_name(tunnel)
    places[from].legs.push(Leg { tunnel, to, is_open })
    places[to].legs.push(Leg { tunnel, to: from, is_open })
  }

  Survey { places, tunnel_names }
}

pub fn Survey.is_exit(self, place: Place) -> Bool { @places.get(place)?.kind == :exit }

pub fn Survey.exits(self) -> List<Place> {
  @places.filter_map((place, site) => if site.kind == :exit { place } else { none })
}
