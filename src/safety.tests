import ./edits { Edit }
import ./mine
import ./model { Model, mine_after, random_edits, random_mine }

// Returns the work areas that a drill reports as cut off, if it closes only this tunnel.
fn drill(edit index: Index, tunnel: Text) -> List<Text> {
  report = mine.apply(edit index, :close(tunnel)) else return []
  _ = mine.apply(edit index, :open(tunnel))
  report.cut_off
}

test "risks says what a drill of each tunnel would find" (seed: u64, size: u8) {
  var (index, model) = random_mine(seed, 2 + size % 14)
  found = risks(edit index)
  (with_exit, cut_off) = (model.areas(with_exit: true), model.areas(with_exit: false))
  expect found.areas == with_exit.size + cut_off.size and found.cut_off == cut_off

  var trapped = Set<Text>(), tunnels = List<CriticalTunnel>()
  for name in model.tunnels.keys().sorted() {
    areas = drill(edit index, name)
    trapped.extend(areas)
    if not areas.is_empty() { tunnels.push(CriticalTunnel { name, areas: areas.size }) }
  }

  expect found.tunnels == tunnels.sorted_by(tunnel => -tunnel.areas)
  expect found.one_way_out.map(area => copy area.name) == trapped.keys().sorted()

  // The first critical tunnel is the one that can still be reached when all of them are closed.
  for AreaAtRisk { name, through } in found.one_way_out {
    var blocked = copy model
    for tunnel in model.critical_for(name) { blocked.tunnels[tunnel].is_open = false }
    ends = model.tunnels[through]
    expect model.is_critical(through, name)
    expect blocked.reached_from([name]).has_any(Set.of([ends.from, ends.to]))
  }
}

// Follows the directions in the model, and checks each one's mark.
fn expect_leads_out(model: Model, start: Text, route: Route) {
  var at = start
  for Direction { tunnel, to, mark } in route {
    passage = model.tunnels[tunnel]
    expect model.kinds[at] != :exit and [passage.from, passage.to].sorted() == [at, to].sorted()
    expect (mark == :closed) == not passage.is_open
    expect (mark == :critical) == model.is_critical(tunnel, start)
    at = to
  }

  expect model.kinds[at] == :exit
}

fn unmarked(route: Route) -> model.Route { route.map(it => (copy it.tunnel, copy it.to)) }

test "escape gives each place the right answer, with routes that lead out" (seed: u64, size: u8) {
  var (index, plain) = random_mine(seed, 2 + size % 11)
  for name, kind in plain.kinds {
    best = plain.routes_from(name).first()
    match escape(edit index, name) {
      :exit => expect kind == :exit
      :one_way_out(route) => {
        expect_leads_out(plain, name, route)
        expect not plain.critical_for(name).is_empty() and unmarked(route) == best
      }
      :two_ways_out(better, other) => {
        for route in [better, other] {
          expect_leads_out(plain, name, route)
          expect not route.is_empty() and route.all(it => it.mark is none)
        }

        expect better.all(first => other.all(second => first.tunnel != second.tunnel))
      }
      :cut_off(found) => {
        expect not plain.has_way_out(name) and found.map(route => unmarked(route)) == best
        if found is some(route) { expect_leads_out(plain, name, route) }
      }
    }
  }
}

test "after moves, every answer is as if the tunnels had been entered with their new ends" (
  seed: u64,
  size: u8,
) {
  changes = random_edits(seed, 2 + size % 11, 80)
  var (moved, plain) = mine_after(changes)

  // The same history, with each tunnel entered where it ended up, and never moved.
  var history = List<Edit>(), so_far = Model {}
  for name, kind in plain.kinds { history.push(:place(kind, name)) }
  for change in changes {
    if not so_far.apply(change) { continue }
    match change {
      :tunnel(name, _, _) =>
        history.push(:tunnel(name, plain.tunnels[name].from, plain.tunnels[name].to))
      :open(_) | :close(_) => history.push(change)
      :place(_, _) | :move(_, _, _) => {}
    }
  }

  var (entered, _) = mine_after(history)
  expect mine.status(edit moved) == mine.status(edit entered)
  expect risks(edit moved) == risks(edit entered)
  for name, _ in plain.kinds {
    expect escape(edit moved, name) == escape(edit entered, name)
    for other, _ in plain.kinds {
      expect mine.are_connected(edit moved, name, other)
        == mine.are_connected(edit entered, name, other)
    }
  }
}
