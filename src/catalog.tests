const things = Catalog { root: :places, field_count: 2 }

test "a catalog agrees with a map" (names: List<Text>) {
  var pager = Pager.new(), model = Map<Text, Address>()
  for name in names {
    expect things.find(edit pager, name) == model.get(name)
    if model.has(name) { continue }
    record = things.add(edit pager, name)
    model[name] = record

    // The caller's fields start as zeros, and changing them harms nothing else.
    for field in [record, record + 1] {
      expect pager.get(field) == 0
      pager.set(field, u32.max_value())
    }
  }

  expect things.records(edit pager) == model.values()
  for name, record in model {
    expect things.find(edit pager, name) == record and things.name(edit pager, record) == name
  }
}

test "a name can be longer than a page" {
  var pager = Pager.new()
  names = ["a", "é".repeat(each(237, 238, 239, 492, 2000, 50_000)), "b"]
  records = names.map(name => things.add(edit pager, name))
  expect records.map(record => things.name(edit pager, record)) == names
}

test "two names with the same hash are kept apart" {
  (first, second) = ("stope-63485", "stope-276819")
  expect xxh.xxh32(first) == xxh.xxh32(second)

  var pager = Pager.new()
  record = things.add(edit pager, first)
  expect things.find(edit pager, second) is none
  other = things.add(edit pager, second)
  expect things.find(edit pager, first) == record and things.find(edit pager, second) == other
}

test "two catalogs can have the same name" {
  var pager = Pager.new()
  others = Catalog { root: :tunnels, field_count: 5 }
  _ = things.add(edit pager, "east")
  expect others.find(edit pager, "east") is none and others.records(edit pager).is_empty()
}
