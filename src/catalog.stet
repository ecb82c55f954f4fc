// Records that are found by name, and never move.
//
// The records themselves form a search tree. Each has four children, and two bits of a name's hash
// choose among them at each level, so the tree stays shallow with no rebalancing.
import xxh
import ./pager { Address, HeaderField, Pager }

// A record has the caller's `field_count` words, then the words below, and then its name.
const children_at = 0
const child_count = 4
const hash_at = 4
const name_size_at = 5
const name_at = 6

pub data Catalog { root: HeaderField, field_count: u32 }

// Returns the address of the word that points to this name's record, or that would if it had one.
fn Catalog.link_to(self, edit pager: Pager, name: Str) -> Address {
  hash = xxh.xxh32(name)
  var link = u32(Int(@root)), path = hash
  loop {
    record = pager.get(link)
    if record == 0 { return link }
    own = record + @field_count
    if pager.get(own + hash_at) == hash and @name(edit pager, record) == name { return link }
    link = own + children_at + path % child_count
    path = path.rotate_right(2)
  }
}

pub fn Catalog.find(self, edit pager: Pager, name: Str) -> Address? {
  record = pager.get(@link_to(edit pager, name))
  if record == 0 { none } else { record }
}

// Adds a record whose fields are all zero. The name has to be new.
pub fn Catalog.add(self, edit pager: Pager, name: Str) -> Address {
  link = @link_to(edit pager, name)
  if pager.get(link) != 0 { panic("a name is only added once") }

  record = pager.allocate_record(Int(@field_count) + name_at + name.size.ceil_div(4))
  own = record + @field_count
  pager.set(link, record)
  pager.set(own + hash_at, xxh.xxh32(name))
  pager.set(own + name_size_at, u32(name.size))
  for at in 0..name.size by 4 {
    pager.set(u32(own + name_at + at / 4), u32.wrap(name.bytes[at..].load_le64_padded()))
  }

  record
}

pub fn Catalog.name(self, edit pager: Pager, record: Address) -> Text {
  own = record + @field_count
  size = Int(pager.get(own + name_size_at))
  var bytes = List<u8>()
  for at in 0..size by 4 { bytes.put_le32(pager.get(u32(own + name_at + at / 4))) }
  bytes.truncate(size)
  bytes.into_text() else panic("a name was text when it was added")
}

// Returns every record, oldest first, which is also their order in the file.
pub fn Catalog.records(self, edit pager: Pager) -> List<Address> {
  var found = List<Address>(), pending: List<Address> = [pager.header(@root)]
  while pending.pop() is some(record) {
    if record == 0 { continue }
    found.push(record)
    for child in 0..child_count {
      pending.push(pager.get(record + @field_count + children_at + u32(child)))
    }
  }

  found.sort()
  found
}
