import random

fn new_pager(capacity: Capacity) -> Pager {
  var pager = Pager.new()
  pager.set_header(:node_capacity, u32(capacity))
  pager
}

// Returns the stops below a page in order, and checks the B-tree's rules on the way.
fn checked_entries(edit pager: Pager, page: Address, parent: Address) -> List<Entry> {
  node = read_node(edit pager, page)
  capacity = Int(pager.header(:node_capacity))
  fewest = if parent != 0 { capacity / 2 } else if node.height > 0 { 2 } else { 1 }
  expect node.parent == parent and fewest <= node.entries.size <= capacity

  var stops = List<Entry>()
  for entry in node.entries {
    expect pager.get(entry.item) == page
    if node.height == 0 {
      stops.push(entry)
    } else {
      child = read_node(edit pager, entry.item)
      expect child.height == node.height - 1 and child.total() == entry.tally
      stops.append(checked_entries(edit pager, entry.item, page))
    }
  }

  stops
}

fn entries_of(edit pager: Pager, tour: Tour?) -> List<Entry> {
  checked_entries(edit pager, Address(tour else return []), 0)
}

fn build(edit pager: Pager, size: Int) -> (Tour?, List<Entry>) {
  var tour: Tour? = none, entries = List<Entry>()
  for i in 0..size {
    tally = Tally { places: 1, areas: u32(i % 2), exits: u32(i % 3), spare_ends: u32(i % 5) }
    stop = pager.allocate_record(1)
    tour = join(edit pager, tour, single(edit pager, stop, tally))
    entries.push(Entry { item: stop, tally })
  }

  (tour, entries)
}

test "a tour can be split at every stop, and joined the other way round" {
  var pager = new_pager(each(4, 5))
  (_, entries) = build(edit pager, each(1, 2, 5, 40))
  for at, entry in entries {
    (left, right) = split_before(edit pager, entry.item)
    expect entries_of(edit pager, left) == entries[..at]
    expect entries_of(edit pager, right) == entries[at..]

    turned = join(edit pager, right, left)
    expect entries_of(edit pager, turned) == entries[at..] + entries[..at]

    (back, front) = split_before(edit pager, entries[0].item)
    expect entries_of(edit pager, join(edit pager, front, back)) == entries
  }
}

test "splits, joins and new tallies agree with plain lists" (seed: u64, capacity: Capacity) {
  var pager = new_pager(capacity), rng = random.new(seed)
  var model: List<(Tour?, List<Entry>)> = [build(edit pager, 40 * capacity), build(edit pager, 9)]
  for _ in 0..40 {
    (tour, entries) = model.swap_remove(rng.below(model.size))
    if entries.is_empty() { continue }
    at = rng.below(entries.size)
    stop = entries[at].item
    expect tour_of(edit pager, stop) == tour

    match rng.below(5) {
      0 => {
        (left, right) = split_before(edit pager, stop)
        model.extend([(left, copy entries[..at]), (right, copy entries[at..])])
      }
      1 => {
        (left, right) = split_around(edit pager, stop)
        model.extend([(left, copy entries[..at]), (right, copy entries[at + 1..])])
      }
      2 => {
        var changed = copy entries
        changed[at].tally.exits += 7
        before = retally(edit pager, stop, tally => Tally { ..tally, exits: tally.exits + 7 })
        expect before == entries[at].tally
        model.push((tour, changed))
      }
      else => {
        (other, more) = model.pop() else (none, [])
        model.push((join(edit pager, tour, other), entries + more))
      }
    }

    for (root, expected) in model.last_items(2) { expect entries_of(edit pager, root) == expected }
  }
}

test "splitting and joining leaks no pages" {
  var pager = new_pager(4)
  (_, entries) = build(edit pager, 50)
  for round in 0..500 {
    (left, right) = split_before(edit pager, entries[round * 7 % 50].item)
    _ = join(edit pager, right, left)
  }

  // Half-full pages would take 25 leaves and 24 branches.
  expect pager.header(:page_count) < 60
}

test "a scan visits just the wanted stops, in order" (size: u8, capacity: Capacity) {
  var pager = new_pager(capacity)
  (some(tour), entries) = build(edit pager, Int(size) + 1) else panic("it has a stop")
  for (wanted, expected) in [
    (Wanted.all, copy entries),
    (Wanted.areas, entries.filter(entry => entry.tally.areas > 0)),
    (Wanted.spare_ends, entries.filter(entry => entry.tally.spare_ends > 0)),
  ] {
    var stops = scan(tour, wanted)
    for entry in expected { expect stops.next_stop(edit pager) == entry.item }
    expect stops.next_stop(edit pager) is none
  }
}
