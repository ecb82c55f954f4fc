// The proofs about the forest and the mine suppose that the index agrees with its model. If it
// never did, they would say nothing. These tests show that it does on real runs.
import io
import system { FakeDisk }
import ./edits { Edit, Refusal }
import ./mine
import ./model { random_edits }
import ./pager { page_bytes }
import ./survey { Survey }

with Fs, Disk, FileInfo, FileControl = FakeDisk.new()

// Works out what `Index.agrees` would be, except that a misuse counts against it.
spec fn agrees_with_model(calls: [Call]) -> Bool {
  var contents = Contents {}
  for call in calls {
    match call {
      :answer(answer) => if not contents.explains_answer(answer) { return false }
      :change(change) => {
        if not contents.explains_change(change) { return false }
        contents = contents.after(change)
      }
    }
  }

  not contents.is_misused
}

// Saves the pages, and carries on from the file, as the next command would.
fn Index.reopen(edit self) {
  file = io.open_to_write("index")
  for run in replace(edit @pager, Pager.new()).into_changes() {
    file.write_at(Int(run.first_page) * page_bytes, run.bytes)
  }

  @pager = Pager.open(io.open("index"), [])
}

fn calls_made_by(changes: [Edit], capacity: Capacity) -> List<Call> {
  var index = Index { ..Index.new(capacity), calls: [] }
  for batch in changes.chunks(25) {
    for change in batch {
      _ = mine.apply(edit index, change) catch Refusal(_) { none }
    }

    index.reopen()
    _ = mine.status(edit index)
    _ = Survey.of(edit index)
  }

  index.calls.take() else panic("the calls were kept")
}

test "the model explains all that the index does in a mine's life" (seed: u64, size: u8) {
  set_time_limit(120s)

  // Small pages make tall trees.
  calls = calls_made_by(random_edits(seed, 2 + size % 14, 100), each(4, tours.max_capacity))
  claim agrees_with_model(calls)
  expect not calls.is_empty()
}

test "the model doesn't explain a wrong answer, or a change that's left out" {
  calls = calls_made_by([:place(:exit, "a"), :place(:area, "b"), :tunnel("t", "a", "b")], 4)
  claim agrees_with_model(calls)

  var wrong = copy calls
  if each(true, false) {
    wrong.push(:answer(:found_place("a", none)))
  } else {
    wrong.remove(calls.find_last_where(call => call is :change(:joined(_, _, _))) else 0)
  }

  claim not agrees_with_model(wrong)
  expect wrong != calls
}

test "a tunnel can be given other places, unless it's in a list of spares" {
  var index = Index { ..Index.new(), calls: [] }
  (a, b, c) = (index.add_place("a"), index.add_place("b"), index.add_place("c"))
  (tunnel, other) = (index.add_tunnel("t", a, b), index.add_tunnel("u", a, b))
  is_listed = each(false, true)
  if is_listed {
    index.add_to_spares(End { tunnel, is_first: each(true, false) })
  }

  index.set_places(tunnel, b, c)
  index.reopen()
  expect index.places_of(tunnel) == (b, c) and index.places_of(other) == (a, b)
  calls = index.calls.take() else panic("the calls were kept")
  claim agrees_with_model(calls) == not is_listed
}
