// All of a mine's places and tunnels, in memory. The index can't list the tunnels at a place, so a
// search for ways out works on this.
import ./edits { Kind }
import ./index { Index }
import ./mine
import ./records { Link, Place, Tunnel }
import ./specs/contents { Contents }
import ./specs/meaning { is_in_order }

// A walk through one tunnel, and where it comes out.
pub data Leg { tunnel: Tunnel, to: Place, is_open: Bool }

// `legs` has one for each tunnel that ends here.
pub data Site { name: Text, kind: Kind, legs: List<Leg> = [] }

pub data Survey { places: Map<Place, Site>, tunnel_names: Map<Tunnel, Text> }

pub spec fn is_leg(mine: Contents, from: Place, leg: Leg) -> Bool {
  link = mine.links.get(leg.tunnel) else return false
  (link == Link { from, to: leg.to } or link == Link { from: leg.to, to: from })
    and leg.is_open == mine.is_open(leg.tunnel)
}

// All that it has so far is right, and each of its tunnels has both legs.
spec fn Survey.is_part_of(self, mine: Contents) -> Bool {
  every tunnel, name in @tunnel_names { mine.tunnels.get(name) == tunnel }
    and every place, site in @places {
      mine.has_place(place)
        and mine.places.get(site.name) == place
        and site.kind == meaning.kind_of(mine, place)
        and every leg: Leg {
          site.legs.has(leg) == (@tunnel_names.has(leg.tunnel) and is_leg(mine, place, leg))
        }
    }
}

pub spec fn Survey.describes(self, mine: Contents) -> Bool {
  is_in_order(mine)
    and @is_part_of(mine)
    and every place, _ in mine.tallies { @places.has(place) }
    and every tunnel, _ in mine.links { @tunnel_names.has(tunnel) }
}

fn Survey.add_tunnel(edit self, tunnel: Tunnel, take name: Text, link: Link, is_open: Bool) {
  claim every contents: Contents {
    if (old self).is_part_of(contents)
        and contents.tunnels.get(old name) == tunnel
        and contents.links.get(tunnel) == link
        and contents.is_open(tunnel) == is_open {
      @is_part_of(contents)
    }
  }

  claim every place: Place { @places.has(place) == (old @places).has(place) }
  claim every other: Tunnel {
    @tunnel_names.has(other) == (other == tunnel or (old @tunnel_names).has(other))
  }

  @tunnel_names[tunnel] = name
  @places[link.from].legs.push(Leg { tunnel, to: link.to, is_open })
  @places[link.to].legs.push(Leg { tunnel, to: link.from, is_open })
}

pub fn Survey.of(edit index: Index) -> Survey {
  spec contents = old index.contents
  claim if index.agrees { old index.agrees }
  claim if succeeds and index.agrees and is_in_order(contents) { result.describes(contents) }

  (places, tunnels) = (index.all_places(), index.all_tunnels())
  spec agreed = index.agrees
  var survey = Survey { places: Map(), tunnel_names: Map() }
  for done, place in places {
    invariant if index.agrees { agreed }
    invariant if index.agrees and is_in_order(contents) {
      survey.is_part_of(contents) and every known in places[..done] { survey.places.has(known) }
    }

    survey.places[place] = Site {
      name: index.place_name(place),
      kind: mine.kind_of(edit index, place),
    }
  }

  for done, tunnel in tunnels {
    invariant if index.agrees { agreed }
    invariant if index.agrees and is_in_order(contents) {
      survey.is_part_of(contents)
        and every known in places { survey.places.has(known) }
        and every known in tunnels[..done] { survey.tunnel_names.has(known) }
    }

    (from, to) = index.places_of(tunnel)
    is_open = index.state_of(tunnel) != :closed
    survey.add_tunnel(tunnel, index.tunnel_name(tunnel), Link { from, to }, is_open)
  }

  survey
}

pub fn Survey.is_exit(self, place: Place) -> Bool { @places.get(place)?.kind == :exit }

pub fn Survey.exits(self) -> List<Place> {
  @places.filter_map((place, site) => if site.kind == :exit { place } else { none })
}
