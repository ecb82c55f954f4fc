// A plain model of what the index holds, for proofs.
//
// It's all that the proofs about the forest and the mine take for granted: that each of the index's
// methods acts as it does here. index.tests tries that on real runs.
import ../index { Answer, Change, End, Stop }
import ../records { Link, Place, State, Tunnel }
import ../tours { Tally, Tour, Wanted }
import ./layout { Layout }
import ./reachability { Links }

pub spec data Spares { ends: List<End> }

pub spec data Contents {
  places: SpecMap<Text, Place> = SpecMap<Text, Place>(),
  tallies: SpecMap<Place, Tally> = SpecMap<Place, Tally>(),
  spares: SpecMap<Place, Spares> = SpecMap<Place, Spares>(),
  tunnels: SpecMap<Text, Tunnel> = SpecMap<Text, Tunnel>(),
  links: SpecMap<Tunnel, Link> = SpecMap<Tunnel, Link>(),
  states: SpecMap<Tunnel, State> = SpecMap<Tunnel, State>(),
  layout: Layout = Layout {},
  // A change was asked for that the index doesn't allow, so nothing more is known about it.
  is_misused: Bool = false,
}

pub spec fn Contents.has_place(self, place: Place) -> Bool { @tallies.has(place) }

pub spec fn Contents.has_tunnel(self, tunnel: Tunnel) -> Bool { @links.has(tunnel) }

pub spec fn Contents.tally(self, place: Place) -> Tally { @tallies.get(place) else Tally {} }

pub spec fn Contents.spares_at(self, place: Place) -> [End] { @spares.get(place)?.ends else [] }

pub spec fn Contents.state(self, tunnel: Tunnel) -> State { @states.get(tunnel) else :closed }

pub spec fn Contents.is_open(self, tunnel: Tunnel) -> Bool { @state(tunnel) != :closed }

// No place is at address 0.
pub spec fn Contents.place_at(self, end: End) -> Place {
  link = @links.get(end.tunnel) else return Place(0)
  if end.is_first { link.from } else { link.to }
}

pub spec fn Contents.region(self, place: Place) -> Tour? { @layout.tour_of(:place(place)) }

pub spec fn Contents.open_tunnels(self) -> Links { @links.filter((tunnel, _) => @is_open(tunnel)) }

// There's a route of open tunnels from one place to the other.
pub spec fn Contents.are_joined(self, first: Place, last: Place) -> Bool {
  reachability.are_joined(@open_tunnels(), first, last)
}

pub spec fn Contents.joins_ends_of(self, tunnel: Tunnel) -> Bool {
  @are_joined(@place_at(End.first(tunnel)), @place_at(End.second(tunnel)))
}

pub spec fn Contents.is_wanted(self, place: Place, tour: Tour, wanted: Wanted) -> Bool {
  @region(place) == tour and match wanted {
    :all => true
    :areas => @tally(place).areas > 0
    :spare_ends => @tally(place).spare_ends > 0
  }
}

// The position of the last place that a scan has visited, which is -1 before it starts.
pub spec fn Contents.progress(self, visited: Place?) -> Int {
  if visited is some(place) { @layout.position(:place(place)) } else { -1 }
}

// Whether the index may give this answer. It may give any to a question about what isn't there.
pub spec fn Contents.explains_answer(self, answer: Answer) -> Bool {
  match answer {
    :found_place(name, place) => place == @places.get(name)
    :all_places(places) => lists_keys(places, @tallies)
    :place_name(place, name) => if @has_place(place) { @places.get(name) == place }
    :tally(place, tally) => if @has_place(place) { tally == @tally(place) }
    :found_tunnel(name, tunnel) => tunnel == @tunnels.get(name)
    :all_tunnels(tunnels) => lists_keys(tunnels, @links)
    :tunnel_name(tunnel, name) => if @has_tunnel(tunnel) { @tunnels.get(name) == tunnel }
    :state(tunnel, state) => if @has_tunnel(tunnel) { state == @state(tunnel) }
    :place_at(end, place) => if @has_tunnel(end.tunnel) { place == @place_at(end) }
    :first_spare(place, first) => if @has_place(place) { first == @spares_at(place).first() }
    :next_spare(end, next) => {
      ends = @spares_at(@place_at(end))
      every i in 0..ends.size {
        if ends[i] == end { next == ends.get(i + 1) }
      }
    }
    :tour(stop, tour) => if @layout.has(stop) { @layout.tour_of(stop) == tour }
    // The other totals only choose a side to search, or check a search.
    :total(tour, total) => if @layout.size(tour) > 0 {
      (total.exits > 0)
        == any place, tally in @tallies { @region(place) == tour and tally.exits > 0 }
    }
    :next_place(tour, wanted, visited, next) => if @layout.size(tour) > 0 {
      @is_next_place(tour, wanted, visited, next)
    }
  }
}

spec fn lists_keys<K: Key, V>(keys: [K], map: SpecMap<K, V>) -> Bool {
  every key in keys { map.has(key) } and every key, _ in map { keys.count_of(key) == 1 }
}

// A scan goes on to a later place that's wanted, and passes none on its way.
spec fn Contents.is_next_place(
  self,
  tour: Tour,
  wanted: Wanted,
  visited: Place?,
  next: Place?,
) -> Bool {
  is_onward = if next is some(place) {
    @is_wanted(place, tour, wanted) and @progress(place) > @progress(visited)
  } else {
    true
  }

  is_onward and every place, _ in @tallies {
    if @is_wanted(place, tour, wanted) and @progress(place) > @progress(visited) {
      next is not none and @progress(next) <= @progress(place)
    }
  }
}

spec fn Contents.is_listed(self, end: End) -> Bool { @spares_at(@place_at(end)).has(end) }

// Whether the index may be asked for this change.
spec fn Contents.allows(self, change: Change) -> Bool {
  match change {
    :place_added(name, _, _) => not @places.has(name)
    :retallied(place, _, _) => @has_place(place) and @region(place) is not none
    :tunnel_added(name, _, from, to) =>
      not @tunnels.has(name) and @has_place(from) and @has_place(to)
    :state_set(tunnel, _) => @has_tunnel(tunnel)
    :places_set(tunnel, from, to) => @has_tunnel(tunnel)
      and @has_place(from)
      and @has_place(to)
      and not @is_listed(End.first(tunnel))
      and not @is_listed(End.second(tunnel))
    :spare_added(end) => @has_tunnel(end.tunnel) and not @is_listed(end)
    :spare_removed(end) => @is_listed(end)
    :single(end, _) => @has_tunnel(end.tunnel) and not @layout.has(:end(end))
    :joined(left, right, _) => @layout.can_join(left, right)
    :split(stop, _, _, _) => @layout.has(stop)
  }
}

// Whether the index may give this result, as it makes the change.
pub spec fn Contents.explains_change(self, change: Change) -> Bool {
  not @allows(change) or match change {
    :place_added(_, place, tour) => not @has_place(place) and @layout.explains_single(tour)
    :retallied(place, before, _) => before == @tally(place)
    :tunnel_added(_, tunnel, _, _) => not @has_tunnel(tunnel)
    :state_set(_, _) | :places_set(_, _, _) | :spare_added(_) | :spare_removed(_) => true
    :single(_, tour) => @layout.explains_single(tour)
    :joined(left, right, joined) => @layout.explains_join(left, right, joined)
    :split(stop, keeps_stop, left, right) => @layout.explains_split(stop, keeps_stop, left, right)
  }
}

pub spec fn Contents.after(self, change: Change) -> Contents {
  if not @allows(change) { return Contents { ..self, is_misused: true } }
  match change {
    :place_added(name, place, tour) => Contents {
      ..self,
      places: @places.with_entry(name, place),
      tallies: @tallies.with_entry(place, Tally { places: 1 }),
      layout: @layout.after_single(:place(place), tour),
    }
    :retallied(place, _, tally) => Contents { ..self, tallies: @tallies.with_entry(place, tally) }
    :tunnel_added(name, tunnel, from, to) => Contents {
      ..self,
      tunnels: @tunnels.with_entry(name, tunnel),
      links: @links.with_entry(tunnel, Link { from, to }),
    }
    :state_set(tunnel, state) => Contents { ..self, states: @states.with_entry(tunnel, state) }
    :places_set(tunnel, from, to) => Contents {
      ..self,
      links: @links.with_entry(tunnel, Link { from, to }),
    }
    :spare_added(end) => @with_spares(@place_at(end), [end] + @spares_at(@place_at(end)))
    :spare_removed(end) =>
      @with_spares(@place_at(end), @spares_at(@place_at(end)).filter(other => other != end))
    :single(end, tour) => Contents { ..self, layout: @layout.after_single(:end(end), tour) }
    :joined(left, right, joined) => Contents {
      ..self,
      layout: @layout.after_join(left, right, joined),
    }
    :split(stop, keeps_stop, left, right) => Contents {
      ..self,
      layout: @layout.after_split(stop, keeps_stop, left, right),
    }
  }
}

spec fn Contents.with_spares(self, place: Place, ends: [End]) -> Contents {
  Contents { ..self, spares: @spares.with_entry(place, Spares { ends }) }
}
