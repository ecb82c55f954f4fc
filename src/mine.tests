import ./model { Model, random_edits }
import ./tours { Capacity }

test "each edit reports exactly the areas that it cut off or reconnected" (
  seed: u64,
  size: u8,
  capacity: Capacity,
) {
  var index = Index.new(capacity), model = Model {}
  for change in random_edits(seed, 2 + size % 14, 120) {
    before = copy model
    is_allowed = model.apply(change)
    var was_refused = false
    report = apply(edit index, change) catch Refusal(_) {
      was_refused = true
      none
    }

    expect was_refused == not is_allowed and (report is none) == (model == before)

    (with_exit, cut_off) = (model.areas(with_exit: true), model.areas(with_exit: false))
    expect status(edit index)
      == Status { with_exit, cut_off, closed_tunnels: model.closed_tunnels() }
    if report is some(made) {
      was_cut_off = before.areas(with_exit: false)
      expect made.cut_off == cut_off.filter(area => not was_cut_off.has(area))
      expect made.reconnected == with_exit.filter(area => was_cut_off.has(area))
    }
  }

  for first, _ in model.kinds {
    reached = model.reached_from([first])
    for second, _ in model.kinds {
      expect are_connected(edit index, first, second) == reached.has(second)
    }
  }
}

// portal --decline-- plat --drive-- stope
fn small_mine() -> Index {
  var index = Index.new()
  for change in [
    Edit.place(:exit, "portal"),
    Edit.place(:junction, "plat"),
    Edit.place(:area, "stope"),
    Edit.tunnel("decline", "portal", "plat"),
    Edit.tunnel("drive", "plat", "stope"),
  ] {
    _ = apply(edit index, change)
  }

  index
}

test "a parallel tunnel replaces one that closes" {
  var index = small_mine()
  expect apply(edit index, :tunnel("airway", "stope", "plat")) == Report { outcome: :spare_opened }
  expect apply(edit index, :close("drive")) == Report { outcome: :replaced("airway") }
  expect apply(edit index, :close("airway"))
    == Report { outcome: :region_split, cut_off: ["stope"] }
}

test "the larger side is the one that's cut off, if the exit is on the smaller" {
  var index = small_mine()
  expect apply(edit index, :close("decline"))
    == Report { outcome: :region_split, cut_off: ["stope"] }
  expect apply(edit index, :open("decline"))
    == Report { outcome: :regions_joined, reconnected: ["stope"] }
}

test "a split cuts nobody off if each side has an exit" {
  var index = small_mine()
  expect apply(edit index, :place(:exit, "plat")) == Report { outcome: :kind_changed }
  expect apply(edit index, :close("decline")) == Report { outcome: :region_split }
}

test "adding a closed tunnel again leaves it closed" {
  var index = small_mine()
  _ = apply(edit index, :close("drive"))
  expect apply(edit index, :tunnel("drive", "stope", "plat")) is none
  expect not are_connected(edit index, "plat", "stope")
}

test "a move doesn't report an area that has a way out before it and after it" {
  var index = small_mine()
  change = each(Edit.move("drive", "portal", "stope"), Edit.move("decline", "stope", "portal"))
  expect apply(edit index, change) == Report { outcome: :moved }
  expect are_connected(edit index, "portal", "stope")
}

test "a move doesn't report an area that's cut off before it and after it" {
  var index = small_mine()
  _ = apply(edit index, :place(:area, "sump"))
  expect apply(edit index, :move("drive", "stope", "sump"))
    == Report { outcome: :moved, cut_off: ["stope"] }
  expect apply(edit index, :move("drive", "plat", "sump"))
    == Report { outcome: :moved, reconnected: ["sump"] }
}

test "a spare takes over from a tunnel that's moved away" {
  var index = small_mine()
  _ = apply(edit index, :tunnel("airway", "stope", "plat"))
  (moved, left) = each(("drive", "airway"), ("airway", "drive"))
  expect apply(edit index, :move(moved, "plat", "portal")) == Report { outcome: :moved }
  expect apply(edit index, :close("decline")) == Report { outcome: :replaced(moved) }
  expect apply(edit index, :close(left)) == Report { outcome: :region_split, cut_off: ["stope"] }
}

test "a closed tunnel stays closed when it's moved, and opens between its new places" {
  var index = small_mine()
  _ = apply(edit index, :close("decline"))
  expect apply(edit index, :move("decline", "portal", "stope")) == Report { outcome: :moved }
  expect status(edit index).closed_tunnels == ["decline"]
  _ = apply(edit index, :close("drive"))
  expect apply(edit index, :open("decline"))
    == Report { outcome: :regions_joined, reconnected: ["stope"] }
}

test "each refusal" {
  var index = small_mine()
  expect apply(edit index, :close("plat")) fails Refusal.unknown_tunnel("plat")
  expect apply(edit index, :tunnel("t", "plat", "Stope")) fails Refusal.unknown_place("Stope")
  expect apply(edit index, :tunnel("t", "plat", "plat")) fails Refusal.same_place_twice("t")
  expect apply(edit index, :tunnel("drive", "portal", "stope")) fails Refusal.tunnel_goes_elsewhere(
    "drive",
    "plat",
    "stope",
  )
  expect are_connected(edit index, "x", "x") fails Refusal.unknown_place("x")
}
