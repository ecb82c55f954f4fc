// Sequences of stops that can be split and joined in logarithmic time.
//
// Each tour is a B-tree of pages, with the stops in its leaves. Every page knows its parent, and
// every entry has the totals for all that's below it. So a stop can find its tour, a tour knows
// its totals, and a scan can skip the pages that have nothing for it.
import ./pager { Address, Pager, page_words }

// The address of a word that the caller sets aside, where this module notes the stop's leaf.
pub type Stop = Address

// A tour's root page. A split or a join uses up the tours that it works on.
pub type Tour = distinct Address

pub data Tally { places: u32 = 0, areas: u32 = 0, exits: u32 = 0, spare_ends: u32 = 0 }

fn Tally.plus(self, other: Tally) -> Tally {
  Tally {
    places: @places + other.places,
    areas: @areas + other.areas,
    exits: @exits + other.exits,
    spare_ends: @spare_ends + other.spare_ends,
  }
}

// In a leaf, the item is a stop, and in a branch it's a page. Either way, the word at that address
// points back to the page that has the entry.
pub data Entry { item: Address, tally: Tally }

// A page has three words (its parent, its height and its number of entries), and then the entries.
const height_at = 4
const size_at = 8
const entries_at = 12
const entry_bytes = 20

pub const max_capacity = (4 * page_words - entries_at) / entry_bytes

// Every page but a root is at least half full, and a branch needs two entries.
pub type Capacity = Int where 4 <= it <= max_capacity

// A page, decoded. A root's parent is 0, and a leaf's height is 0.
type Node { page: Address, parent: Address, height: u32, entries: List<Entry> }

fn Node.total(self) -> Tally {
  var total = Tally {}
  for entry in @entries { total = total.plus(entry.tally) }
  total
}

fn Node.as_entry(self) -> Entry { Entry { item: @page, tally: @total() } }

fn Node.position(self, item: Address) -> Int {
  @entries.find_where(entry => entry.item == item)
    else panic("an item is in the page that it names")
}

fn decode_entry(bytes: [u8]) -> Entry {
  tally = Tally {
    places: bytes.load_le32(4),
    areas: bytes.load_le32(8),
    exits: bytes.load_le32(12),
    spare_ends: bytes.load_le32(16),
  }

  Entry { item: bytes.load_le32(0), tally }
}

fn read_node(edit pager: Pager, page: Address) -> Node {
  pager.read_bytes(page, bytes => {
    size = bytes.load_le32(size_at)
    entries = List.filled_by(size, i => decode_entry(bytes[entries_at + i * entry_bytes..]))
    Node { page, parent: bytes.load_le32(0), height: bytes.load_le32(height_at), entries }
  })
}

fn write_node(edit pager: Pager, node: Node) {
  edit bytes = pager.bytes_to_edit(node.page)
  bytes.store_le32(0, node.parent)
  bytes.store_le32(height_at, node.height)
  bytes.store_le32(size_at, u32(node.entries.size))
  for i, Entry { item, tally } in node.entries {
    for k, word in [item, tally.places, tally.areas, tally.exits, tally.spare_ends] {
      bytes.store_le32(entries_at + i * entry_bytes + 4 * k, word)
    }
  }
}

fn adopt(edit pager: Pager, page: Address, entries: [Entry]) {
  for entry in entries { pager.set(entry.item, page) }
}

// Moves the entries to a new page with no parent, and returns that page's own entry.
fn new_node(edit pager: Pager, height: u32, entries: [Entry]) -> Entry {
  node = Node { page: pager.allocate_page(), parent: 0, height, entries }
  write_node(edit pager, node)
  adopt(edit pager, node.page, entries)
  node.as_entry()
}

// Saves a node whose entries have changed, and brings the pages above it up to date. One that has
// too many entries is halved, so it may have up to twice the capacity.
fn settle(edit pager: Pager, take changed: Node) -> Tour {
  capacity = pager.header(:node_capacity)
  var node = changed
  loop {
    var overflow: Entry? = none
    if node.entries.size > capacity {
      overflow = new_node(edit pager, node.height, node.entries.split_off(node.entries.size / 2))
    }

    write_node(edit pager, node)
    if node.parent == 0 {
      sibling = overflow else return Tour(node.page)
      return Tour(new_node(edit pager, node.height + 1, [node.as_entry(), sibling]).item)
    }

    var parent = read_node(edit pager, node.parent)
    at = parent.position(node.page)
    parent.entries[at] = node.as_entry()
    if overflow is some(sibling) {
      parent.entries.insert(at + 1, sibling)
      adopt(edit pager, parent.page, [sibling])
    }

    node = parent
  }
}

pub fn single(edit pager: Pager, stop: Stop, tally: Tally) -> Tour {
  Tour(new_node(edit pager, 0, [Entry { item: stop, tally }]).item)
}

pub fn tour_of(edit pager: Pager, stop: Stop) -> Tour {
  var item = stop
  loop {
    holder = pager.get(item)
    if holder == 0 { return Tour(item) }
    item = holder
  }
}

pub fn total(edit pager: Pager, tour: Tour) -> Tally {
  read_node(edit pager, Address(tour)).total()
}

pub fn tally_of(edit pager: Pager, stop: Stop) -> Tally {
  leaf = read_node(edit pager, pager.get(stop))
  leaf.entries[leaf.position(stop)].tally
}

// Returns the tally that the stop had.
pub fn retally(edit pager: Pager, stop: Stop, change: fn(Tally) -> Tally) -> Tally {
  var leaf = read_node(edit pager, pager.get(stop))
  edit entry = leaf.entries[leaf.position(stop)]
  before = entry.tally
  entry.tally = change(before)
  _ = settle(edit pager, leaf)
  before
}

type Placement = front | back

// Adds a tree at the front or the back of another, which is at least as tall.
fn graft(edit pager: Pager, take tall: Node, placement: Placement, take short: Node) -> Tour {
  // A root that's full enough can become a child as it is. Otherwise its entries move.
  is_kept = short.height < tall.height and short.entries.size >= pager.header(:node_capacity) / 2
  height = if is_kept { short.height + 1 } else { short.height }
  added: List<Entry> = if is_kept { [short.as_entry()] } else { take short.entries }
  if not is_kept { pager.free_page(short.page) }

  var node = tall
  while node.height > height {
    at = match placement {
      :front => 0
      :back => node.entries.size - 1
    }

    node = read_node(edit pager, node.entries[at].item)
  }

  adopt(edit pager, node.page, added)
  node.entries = match placement {
    :front => added + node.entries
    :back => node.entries + added
  }

  settle(edit pager, node)
}

// Returns the tour that has the left one's stops and then the right one's. None is the empty tour.
pub fn join(edit pager: Pager, left: Tour?, right: Tour?) -> Tour? {
  first = read_node(edit pager, Address(left else return right))
  second = read_node(edit pager, Address(right else return left))
  if (first.height, first.entries.size) >= (second.height, second.entries.size) {
    graft(edit pager, first, :back, second)
  } else {
    graft(edit pager, second, :front, first)
  }
}

// Makes a tour out of some of a node's entries. If they stay in its page, they needn't be adopted.
fn fragment(edit pager: Pager, node: Node, entries: [Entry], is_staying: Bool) -> Tour? {
  if entries.is_empty() or (entries.size == 1 and node.height > 0) {
    if is_staying { pager.free_page(node.page) }
    child = try entries.first()
    pager.set(child.item, 0)
    return Tour(child.item)
  }

  if not is_staying { return Tour(new_node(edit pager, node.height, entries).item) }
  write_node(edit pager, Node { page: node.page, parent: 0, height: node.height, entries })
  Tour(node.page)
}

// Cuts each page on the way from the stop to the root in two, and joins up the parts on each side.
fn split(edit pager: Pager, stop: Stop, keeps_stop: Bool) -> (Tour?, Tour?) {
  var left: Tour? = none, right: Tour? = none, item = stop, page = pager.get(stop)
  while page != 0 {
    node = read_node(edit pager, page)
    at = node.position(item)
    before = node.entries[..at]
    after = node.entries[if keeps_stop and node.height == 0 { at } else { at + 1 }..]

    earlier = fragment(edit pager, node, before, is_staying: before.size >= after.size)
    later = fragment(edit pager, node, after, is_staying: before.size < after.size)
    left = join(edit pager, earlier, left)
    right = join(edit pager, right, later)
    (item, page) = (page, node.parent)
  }

  (left, right)
}

// Splits the stop's tour into what comes before the stop, and the rest.
pub fn split_before(edit pager: Pager, stop: Stop) -> (Tour?, Tour?) {
  split(edit pager, stop, keeps_stop: true)
}

// Removes the stop from its tour, and returns what came before it and what came after.
pub fn split_around(edit pager: Pager, stop: Stop) -> (Tour?, Tour?) {
  split(edit pager, stop, keeps_stop: false)
}

pub type Wanted = all | areas | spare_ends

fn Wanted.is_in(self, tally: Tally) -> Bool {
  match self {
    :all => true
    :areas => tally.areas > 0
    :spare_ends => tally.spare_ends > 0
  }
}

// Goes through the wanted stops of a tour, in order. The tour mustn't change meanwhile.
pub type Scan { wanted: Wanted, pages: List<Address>, stops: List<Stop> = [] }

pub fn scan(tour: Tour, wanted: Wanted) -> Scan { Scan { wanted, pages: [Address(tour)] } }

pub fn Scan.next_stop(edit self, edit pager: Pager) -> Stop? {
  while @stops.is_empty() {
    node = read_node(edit pager, try @pages.pop())
    edit pending = if node.height == 0 { @stops } else { @pages }
    for entry in reverse node.entries {
      if @wanted.is_in(entry.tally) { pending.push(entry.item) }
    }
  }

  @stops.pop()
}
