// Compares the index with what the journal says, without relying on the tours' own algorithms.
import ./edits { Edit, Kind }
import ./forest
import ./history { History }
import ./index { Index }
import ./mine
import ./records { Place }
import ./regions { Link }
import ./tours { Tally, Tour }

// What the index and the journal disagree about.
pub type Mismatch = places | place(Text) | tunnels | tunnel(Text) | regions | totals(around: Text)

pub data Summary { edits: Int, places: Int, tunnels: Int, regions: Int }

data PlannedPlace { number: Size, kind: Kind }
data PlannedTunnel { link: Link, is_open: Bool }

// The mine as its edits describe it. Places are numbered in the order they were added.
data Plan {
  edits: Int = 0,
  places: Map<Text, PlannedPlace> = Map(),
  tunnels: Map<Text, PlannedTunnel> = Map(),
}

fn Plan.number_of(self, place: Str) -> Size {
  @places.get(place)?.number else fail Mismatch.place(place)
}

fn Plan.add(edit self, change: Edit) {
  @edits += 1
  match change {
    :place(kind, name) =>
      @places.get_or_insert(name, PlannedPlace { number: @places.size, kind }).kind = kind
    :tunnel(name, from, to) => {
      link = Link { from: @number_of(from), to: @number_of(to) }
      @tunnels[name] = PlannedTunnel { link, is_open: true }
    }
    :open(name) | :close(name) => {
      edit tunnel = @tunnels.get(name) else fail Mismatch.tunnel(name)
      tunnel.is_open = change is :open(_)
    }
    :move(name, from, to) => {
      link = Link { from: @number_of(from), to: @number_of(to) }
      edit tunnel = @tunnels.get(name) else fail Mismatch.tunnel(name)
      tunnel.link = link
    }
  }
}

// Returns the index's record of each place, by number.
fn match_places(edit index: Index, plan: Plan) -> List<Place> {
  if index.all_places().size != plan.places.size { fail Mismatch.places }
  plan.places.map((name, planned) => {
    place = index.find_place(name) else fail Mismatch.place(name)
    if mine.kind_of(edit index, place) != planned.kind { fail Mismatch.place(name) }
    place
  })
}

fn match_tunnels(edit index: Index, plan: Plan, places: [Place]) {
  if index.all_tunnels().size != plan.tunnels.size { fail Mismatch.tunnels }
  for name, PlannedTunnel { link, is_open } in plan.tunnels {
    tunnel = index.find_tunnel(name) else fail Mismatch.tunnel(name)
    if index.places_of(tunnel) != (places[link.from], places[link.to])
        or (index.state_of(tunnel) != :closed) != is_open {
      fail Mismatch.tunnel(name)
    }
  }
}

// Returns, for each place, the first place that the index has in the same region.
fn match_regions(edit index: Index, places: [Place], links: [Link]) -> List<Size> {
  claim if succeeds {
    result.size == places.size and regions.is_exact(links, result)
  }

  var first_in = Map<Tour, Size>(), leaders = List<Size>()
  for number, place in places {
    leaders.push(first_in.get_or_insert(forest.region_of(edit index, place), number))
  }

  if not regions.confirm(links, leaders) { fail Mismatch.regions }
  leaders
}

// Returns the totals that each region should have, by its leader.
fn count_regions(plan: Plan, links: [Link], leaders: [Size]) -> Map<Size, Tally> {
  var totals = Map<Size, Tally>()
  for link in links {
    totals.get_or_insert(leaders[link.from], Tally {}).spare_ends += 2
  }

  for _, PlannedPlace { number, kind } in plan.places {
    edit total = totals.get_or_insert(leaders[number], Tally {})
    total.places += 1
    if kind == :area { total.areas += 1 }
    if kind == :exit { total.exits += 1 }

    // A spanning tree takes up one tunnel for every place but the first.
    if leaders[number] != number { total.spare_ends -= 2 }
  }

  totals
}

pub fn audit(edit index: Index, history: History) -> Summary {
  index.verify_pages()
  var plan = Plan {}
  history.each_entry((_, entry) => plan.add(entry.change))

  places = match_places(edit index, plan)
  match_tunnels(edit index, plan, places)
  links = plan.tunnels.filter_map((_, tunnel) => if tunnel.is_open { tunnel.link } else { none })
  totals = count_regions(plan, links, match_regions(edit index, places, links))
  for leader, expected in totals {
    if index.total(forest.region_of(edit index, places[leader])) != expected {
      fail Mismatch.totals(index.place_name(places[leader]))
    }
  }

  Summary {
    edits: plan.edits,
    places: places.size,
    tunnels: plan.tunnels.size,
    regions: totals.size,
  }
}
