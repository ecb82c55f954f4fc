// A slow, plain mine for tests to compare with. It has no trees, and works everything out afresh.
import random
import ./edits { Edit, Kind, Name }
import ./index { Index }
import ./mine

pub data Passage { from: Text, to: Text, is_open: Bool }
pub data Model { kinds: Map<Text, Kind> = Map(), tunnels: Map<Text, Passage> = Map() }

// Returns false if the edit has to be refused.
pub fn Model.apply(edit self, change: Edit) -> Bool {
  match change {
    :place(kind, name) => @kinds[name] = kind
    :tunnel(name, from, to) => {
      if from == to or not @kinds.has(from) or not @kinds.has(to) { return false }
      known = @tunnels.get_or_insert(name, Passage { from, to, is_open: true })
      return [from, to].has(known.from) and [from, to].has(known.to)
    }
    :open(name) | :close(name) => {
      edit tunnel = @tunnels.get(name) else return false
      tunnel.is_open = change is :open(_)
    }
    :move(name, from, to) => {
      if from == to or not @kinds.has(from) or not @kinds.has(to) { return false }
      edit tunnel = @tunnels.get(name) else return false
      if (tunnel.from, tunnel.to) != (to, from) { tunnel = Passage { ..tunnel, from, to } }
    }
  }

  true
}

pub fn Model.reached_from(self, starts: [Text]) -> Set<Text> {
  var reached = Set.of(starts)
  loop {
    size = reached.size
    for _, tunnel in @tunnels {
      if tunnel.is_open and (reached.has(tunnel.from) or reached.has(tunnel.to)) {
        reached.extend([tunnel.from, tunnel.to])
      }
    }

    if reached.size == size { return reached }
  }
}

fn Model.places(self, kind: Kind) -> List<Text> {
  @kinds.keys().filter(name => @kinds.get(name) == kind).sorted()
}

pub fn Model.areas(self, with_exit: Bool) -> List<Text> {
  reached = @reached_from(@places(:exit))
  @places(:area).filter(name => reached.has(name) == with_exit)
}

pub fn Model.closed_tunnels(self) -> List<Text> {
  @tunnels.filter_map((name, tunnel) => if tunnel.is_open { none } else { copy name }).sorted()
}

pub fn Model.has_way_out(self, place: Str) -> Bool { @reached_from(@places(:exit)).has(place) }

pub fn Model.is_critical(self, tunnel: Str, place: Str) -> Bool {
  var blocked = copy self
  blocked.tunnels[tunnel].is_open = false
  @has_way_out(place) and not blocked.has_way_out(place)
}

// In order of name.
pub fn Model.critical_for(self, place: Str) -> List<Text> {
  @tunnels.keys().filter(tunnel => @is_critical(tunnel, place)).sorted()
}

// Each tunnel, and the place that it leads to.
pub type Route = List<(Text, Text)>

fn Model.routes_avoiding(self, place: Text, passed: [Text]) -> List<Route> {
  if @kinds[place] == :exit { return [[]] }
  var routes = List<Route>()
  for name, Passage { from, to, .. } in @tunnels {
    next = if from == place { to } else if to == place { from } else { continue }
    if passed.has(next) { continue }
    for rest in @routes_avoiding(next, passed + [place]) { routes.push([(name, next)] + rest) }
  }

  routes
}

// Every route that ends at its first exit and passes no place twice, the best first.
pub fn Model.routes_from(self, place: Text) -> List<Route> {
  @routes_avoiding(place, []).sorted_by(route => {
    (route.count(((tunnel, _)) => not @tunnels[tunnel].is_open), route.size, copy route)
  })
}

fn some_name(edit rng: random.Rng, prefix: Str, count: Int) -> Name { "{prefix}{rng.below(count)}" }

// Edits over a few names. They add every place first, and some of the rest have to be refused.
pub fn random_edits(seed: u64, places: Int, count: Int) -> List<Edit> {
  var rng = random.new(seed)
  kinds = [Kind.area, :area, :area, :junction, :exit]
  tunnels = 1 + rng.below(2 * places)
  var edits = List.filled_by(places, i => Edit.place(kinds[rng.below(5)], "p{i}"))
  for _ in 0..count {
    (place, other) = (some_name(edit rng, "p", places + 1), some_name(edit rng, "p", places))
    tunnel = some_name(edit rng, "t", tunnels)
    edits.push(match rng.below(12) {
      0 => :place(kinds[rng.below(5)], place)
      1..=3 => :tunnel(tunnel, place, other)
      4..=6 => :open(tunnel)
      7..=9 => :close(tunnel)
      else => :move(tunnel, place, other)
    })
  }

  edits
}

// A mine with about as many tunnels as places, so that it has both loops and dead ends. Names are
// in another order than the records, and some are the start of others.
pub fn random_mine(seed: u64, places: Int) -> (Index, Model) {
  var rng = random.new(seed)
  kinds = [Kind.area, :area, :area, :area, :junction, :junction, :exit]
  var edits = List.filled_by(places, i => Edit.place(kinds[rng.below(7)], "p{i}"))
  rng.shuffle(edit edits)
  edits.push(:place(:exit, "p0"))
  for _ in 0..places + rng.below(places) {
    tunnel = some_name(edit rng, "t", 200)
    (from, to) = (some_name(edit rng, "p", places), some_name(edit rng, "p", places))
    edits.push(:tunnel(tunnel, from, to))
    if rng.below(5) == 0 { edits.push(:close(tunnel)) }
  }

  mine_after(edits)
}

// Skips the edits that have to be refused.
pub fn mine_after(edits: [Edit]) -> (Index, Model) {
  var index = Index.new(), model = Model {}
  for change in edits {
    if model.apply(change) { _ = mine.apply(edit index, change) }
  }

  (index, model)
}
