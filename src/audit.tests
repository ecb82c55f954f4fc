import io
import system { FakeDisk }
import ./model { Model, random_edits }
import ./pager { Pager }
import ./store { Reader }

with Fs, Disk, FileInfo, FileControl = FakeDisk.new()

fn mine_with(changes: [Edit]) -> Reader {
  expect store.create("mine") is none
  var writer = store.open_to_edit("mine")
  for change in changes { _ = writer.session.apply(change) }
  expect writer.commit() is none
  store.open_to_read("mine")
}

// Lets the index drift from the journal, as a bug would, and then audits it.
fn audit_after<E>(corrupt: fn(edit Index) fails E) -> Summary {
  var reader = mine_with([
    Edit.place(:exit, "portal"),
    Edit.place(:area, "stope"),
    Edit.place(:area, "sump"),
    Edit.tunnel("drive", "portal", "stope"),
    Edit.tunnel("winze", "stope", "sump"),
    Edit.close("winze"),
  ])

  corrupt(edit reader.session.index)
  changes = replace(edit reader.session.index, Index.new()).into_pager().into_changes()
  var index = Index.open(Pager.open(io.open("mine/index"), changes))
  audit(edit index, reader.history())
}

fn tunnel(edit index: Index, name: Str) -> records.Tunnel {
  index.find_tunnel(name) else panic("the test added it")
}

test "every mine that edits can make passes" (seed: u64) {
  var model = Model {}
  var reader = mine_with(random_edits(seed, 20, 150).filter(change => model.apply(change)))
  summary = audit(edit reader.session.index, reader.history())
  expect (summary.places, summary.tunnels) == (model.kinds.size, model.tunnels.size)
}

test "a sound index is summed up" {
  expect audit_after((edit _) => {}) == Summary { edits: 6, places: 3, tunnels: 2, regions: 2 }
}

fn audit_after_edit(change: Edit) -> Summary {
  audit_after((edit index) => { _ = mine.apply(edit index, change) })
}

test "an edit that wasn't journaled is found" {
  match each(0..5) {
    0 => expect audit_after_edit(:place(:area, "extra")) fails Mismatch.places
    1 => expect audit_after_edit(:place(:exit, "sump")) fails Mismatch.place("sump")
    2 => expect audit_after_edit(:tunnel("extra", "portal", "sump")) fails Mismatch.tunnels
    3 => expect audit_after_edit(:move("winze", "portal", "sump")) fails Mismatch.tunnel("winze")
    else => expect audit_after_edit(:close("drive")) fails Mismatch.tunnel("drive")
  }
}

test "a tunnel that goes somewhere else is found" {
  var reader = mine_with([:place(:exit, "a"), :place(:area, "b"), :tunnel("t", "a", "b")])
  var index = Index.new()
  for change in [Edit.place(:exit, "a"), Edit.place(:area, "b"), Edit.tunnel("t", "b", "a")] {
    _ = mine.apply(edit index, change)
  }

  var saved = Index.open(Pager.open(none, index.into_pager().into_changes()))
  expect audit(edit saved, reader.history()) fails Mismatch.tunnel("t")
}

test "tours that are apart though a tunnel is open are found" {
  expect audit_after((edit index) => {
    drive = tunnel(edit index, "drive")
    _ = forest.close(edit index, drive)
    index.set_state(drive, :spare)
  }) fails Mismatch.regions
}

test "tours that are joined though a tunnel is closed are found" {
  expect audit_after((edit index) => {
    winze = tunnel(edit index, "winze")
    _ = forest.open(edit index, winze)
    index.set_state(winze, :closed)
  }) fails Mismatch.regions
}

test "a wrong total is found" {
  expect audit_after((edit index) => {
    (_, stope) = index.places_of(tunnel(edit index, "drive"))
    index.retally(stope, tally => Tally { ..tally, spare_ends: 1 })
  }) fails Mismatch.totals("portal")
}
