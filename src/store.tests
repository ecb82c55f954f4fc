import file_details
import system { FakeDisk }
import tasks
import ./backups { Swap, files_in, overwrite, swap_mine }
import ./edits { Edit, Name }
import ./model { Model, random_edits }
import ./replacement { Replaced }

with Fs, Disk, FileInfo, FileControl = FakeDisk.new()

fn record(folder: Path, changes: [Edit]) -> io.Error? {
  var writer = open_to_edit(folder)
  for change in changes { _ = writer.session.apply(change) }
  writer.commit()
}

fn cut_off(folder: Path) -> List<Text> {
  var reader = open_to_read(folder)
  mine.status(edit reader.session.index).cut_off
}

fn small_mine(folder: Path, area: Name) {
  expect create(folder) is none
  changes = [Edit.place(:exit, "portal"), Edit.place(:area, area), Edit.tunnel("t", "portal", area)]
  expect record(folder, changes) is none
}

test "a mine that's reopened for every few edits agrees with the model" (seed: u64) {
  expect create("mine") is none
  var model = Model {}
  for batch in random_edits(seed, 20, 100).chunks(10) {
    expect record("mine", batch.filter(change => model.apply(change))) is none
    expect cut_off("mine") == model.areas(with_exit: false)
  }
}

test "an index with several ledgers keeps all its pages from one edit to the next" {
  small_mine("mine", "stope")
  expect record("mine", List.filled_by(300, i => Edit.place(:area, "heading-{i}"))) is none
  expect record("mine", [:close("t")]) is none and cut_off("mine").size == 301
  var reader = open_to_read("mine")
  reader.session.index.verify_pages()
}

test "a session that isn't committed changes nothing" {
  small_mine("mine", "stope")
  var writer = open_to_edit("mine")
  expect writer.session.apply(:close("t")) is not none and writer.session.edit_count() == 4
  _ = take writer
  expect cut_off("mine").is_empty() and open_to_read("mine").session.edit_count() == 3
}

test "edits that change nothing write nothing" {
  small_mine("mine", "stope")
  changes = Disk.changes_tried
  expect record("mine", [:open("t"), :place(:area, "stope")]) is none
  expect Disk.changes_tried == changes
}

test "readers share a mine, and keep a writer out" {
  small_mine("mine", "stope")
  _reader = open_to_read("mine")
  expect cut_off("mine").is_empty()
  expect io.lock("mine/", wait: 1s) fails io.Error { reason: :busy, .. }
}

// Keeps the mine open to read for a while, as a long question does, and returns what it saw.
fn ask(after: Duration, lasting: Duration) -> List<Text> {
  _ = tasks.sleep(after)
  var reader = open_to_read("mine")
  _ = tasks.sleep(lasting)
  mine.status(edit reader.session.index).cut_off
}

test "a question that comes while an edit is waiting sees that edit" {
  small_mine("mine", "stope")
  (earlier, _, later) = tasks.all(
    () => ask(after: 0s, lasting: 3s),
    () => {
      _ = tasks.sleep(1s)
      record("mine", [:close("t")])
    },
    () => ask(after: 2s, lasting: 3s),
  )

  expect earlier.is_empty() and later == ["stope"]
}

type Seconds = Int where 1 <= it <= 9
type Questions = List<Seconds> where it.size <= 20

// A question begins each second, and lasts for as long as was drawn.
test "a writer only waits for the questions that came before it" (
  questions: Questions,
  arrival: Seconds,
) {
  small_mine("mine", "stope")
  writer = each("edit", "rebuild", "init")
  start = Clock.monotonic()
  (finished, _) = tasks.all(
    () => {
      _ = tasks.sleep(1s * arrival - 500ms)
      match writer {
        "edit" => expect record("mine", [:close("t")]) is none
        "rebuild" => expect rebuild("mine") is (3, none)
        else => expect create("mine") fails folders.Error.already_exists
      }

      Clock.monotonic() - start
    },
    () => tasks.map_index(questions.size, i => ask(after: 1s * i, lasting: 1s * questions[i])),
  )

  var its_turn = 1s * arrival - 500ms
  for i, seconds in questions.first_items(arrival) { its_turn = max(its_turn, 1s * (i + seconds)) }

  // A lock is tried at least every 64 ms.
  expect its_turn <= finished <= its_turn + 200ms
}

test "a commit that couldn't be installed is read, and the next writer installs it" {
  small_mine("mine", "stope")
  Disk.syncs_before_failure = 2  // Those of the save.
  expect record("mine", [:close("t")]) is not none
  expect cut_off("mine") == ["stope"] and io.exists("mine/commit")

  Disk.syncs_before_failure = none
  expect record("mine", []) is none
  expect cut_off("mine") == ["stope"] and not io.exists("mine/commit")
}

test "a rebuild keeps the edits of a commit that wasn't installed" {
  small_mine("mine", "stope")
  Disk.syncs_before_failure = 2
  expect record("mine", [:close("t")]) is not none

  Disk.syncs_before_failure = none
  io.remove("mine/index")
  expect rebuild("mine") is (4, none)
  expect cut_off("mine") == ["stope"] and not io.exists("mine/commit")
}

test "an index is refused beside any journal but its own" {
  small_mine("mine", "stope-1")
  small_mine("other", "stope-2")
  match each("older index", "older journal", "another mine's", "no journal") {
    "older index" => {
      older = io.read("mine/index")
      _ = record("mine", [:close("t")])
      io.save("mine/index", older)
    }
    "older journal" => {
      older = io.read("mine/journal")
      _ = record("mine", [:close("t")])
      io.save("mine/journal", older)
    }
    "another mine's" => io.copy_file("other/journal", "mine/journal")
    else => io.remove("mine/journal")
  }

  expect cut_off("mine") fails matching.Error.journal_differs
}

// The lock isn't held while a history is read, and every entry of these journals is sound.
test "a history is refused if its journal has been overwritten since the mine was opened" {
  small_mine("mine", "stope-1")
  small_mine("other", "stope-2")
  older = io.read("mine/journal")
  _ = record("mine", [:close("t")])
  _ = record("other", [:close("t")])

  history = open_to_read("mine").history()
  expect history.each_entry((_, _) => {}) succeeds
  overwrite("mine/journal", each(older, io.read("other/journal"), []))
  expect history.each_entry((_, _) => {}) fails matching.Error.journal_differs
}

test "a history ends where it did when the mine was opened, whatever is added or swapped in" {
  small_mine("mine", "stope")
  history = open_to_read("mine").history()
  _ = record("mine", [:close("t")])
  if each(false, true) { io.save("mine/journal", []) }

  var numbers = List<Int>()
  history.each_entry((number, _) => numbers.push(number))
  expect numbers == [1, 2, 3]
}

test "a mine has to be created, and only once" {
  expect cut_off("mine") fails folders.Error.no_mine
  io.make_folders("mine")
  expect record("mine", []) fails folders.Error.no_mine
  small_mine("mine", "stope")
  expect create("mine") fails folders.Error.already_exists

  io.remove("mine/index")
  expect create("mine") fails folders.Error.already_exists
  expect cut_off("mine") fails IndexMissing {}
}

// README.md sends the user to `journal` after a save that failed, so what it shows has to last.
test "an edit in doubt that a reader has seen survives a power cut" {
  small_mine("mine", "stope")
  Disk.syncs_before_failure = 1  // The commit is renamed into place, but its name isn't durable.
  expect record("mine", [:close("t")]) fails InDoubt { .. }

  Disk.syncs_before_failure = none
  expect cut_off("mine") == ["stope"]
  Disk.restart(each(0..10))
  expect cut_off("mine") == ["stope"]
}

// Each letter of a history is an edit, and all edits take the same room in the journal.
const histories: List<Text> = ["", "n", "s", "nn", "ns", "sn", "ss"]

fn areas_of(history: Str) -> List<Name> {
  List.filled_by(history.size, i => "{i}{Char(history[i])}")
}

fn edits_of(history: Str) -> List<Edit> { areas_of(history).map(name => Edit.place(:area, name)) }

// Makes a mine whose first `kept` edits are installed, and which has the rest in a commit. If that
// leaves none, the commit is a rebuild's.
fn mine_with_commit(folder: Path, history: Str, kept: Int) {
  expect create(folder) is none and record(folder, edits_of(history)[..kept]) is none
  Disk.syncs_before_failure = 2
  not_installed = if kept < history.size {
    record(folder, edits_of(history)[kept..])
  } else {
    rebuild(folder).1
  }

  expect not_installed is not none
  Disk.syncs_before_failure = none
}

test "a commit is used with the files that it was made for, and with no others" {
  set_time_limit(120s)
  for history in histories {
    expect create("of-{history}") is none and record("of-{history}", edits_of(history)) is none
  }

  history = each(histories)
  kept = each(0..=history.size)
  mine_with_commit("waiting", history, kept)
  io.make_folders("mine")
  for journal_history in histories {
    for index_history in histories {
      sources = [
        ("commit", io.read("waiting/commit")),
        ("index", io.read("of-{index_history}/index")),
        ("journal", io.read("of-{journal_history}/journal")),
      ]

      belong = history.starts_with(journal_history)
        and journal_history.size >= kept
        and (kept == history.size or index_history == history or index_history == history[..kept])

      for command in ["question", "edit", "rebuild"] {
        for (name, bytes) in sources { io.save("mine/{name}", bytes) }
        is_accepted = {
          if command == "edit" { _ = record("mine", []) }
          if command == "rebuild" { _ = rebuild("mine") }
          if command == "question" { _ = cut_off("mine") }
          true
        } catch _ {
          false
        }

        // A rebuild has no use for the pages, but heeds an index that has seen other edits.
        if command != "rebuild" { expect is_accepted == belong }
        if command == "rebuild" and belong {
          expect is_accepted == history.starts_with(index_history)
        }

        if belong {
          expect cut_off("mine") == areas_of(history).map(name => "{name}")
        }

        if is_accepted {
          expect io.read("mine/journal").starts_with(sources[2].1)
          open_to_read("mine").history().each_entry((_, _) => {})
        } else {
          expect sources.all(((name, bytes)) => io.read("mine/{name}") == bytes)
        }
      }
    }
  }
}

test "a rebuild succeeds exactly if it keeps every edit that the index has seen" {
  set_time_limit(120s)
  (history, indexed) = (each(histories), each(histories))
  if each(true, false) {
    mine_with_commit("mine", history, each(0..=history.size))
  } else {
    expect create("mine") is none and record("mine", edits_of(history)) is none
  }

  expect create("other") is none and record("other", edits_of(indexed)) is none
  io.copy_file("other/index", "mine/index")
  expect_rebuild(history, indexed)
}

test "an index that's only in a waiting commit is heeded by a rebuild too" {
  (history, indexed) = (each("nn", "ns", "sn"), each("nn", "ns"))
  mine_with_commit("mine", indexed, indexed.size)
  io.save("mine/index", [])  // That rebuild was killed as it began to write the index.

  expect create("other") is none and record("other", edits_of(history)) is none
  io.copy_file("other/journal", "mine/journal")
  expect_rebuild(history, indexed)
}

fn expect_rebuild(history: Str, indexed: Str) {
  if not history.starts_with(indexed) {
    before = files_in("mine")
    expect rebuild("mine") fails matching.Error.indexed_edits_not_in_journal
    expect files_in("mine") == before
    io.remove("mine/index")
  }

  expect rebuild("mine") == (history.size, none)
  expect cut_off("mine") == areas_of(history).map(name => "{name}")
}

test "an edit leaves alone the mine that has replaced its own" {
  small_mine("mine", "stope")
  small_mine("backup", "stope")
  if each(true, false) { expect record("backup", [:close("t")]) is none }
  replacement = files_in("backup")
  backups.link_current_to("mine")

  var writer = open_to_edit("current")
  _ = writer.session.apply(:place(:junction, "plat"))
  swap_mine(each(Swap.all), replacement, "mine")

  expect writer.commit() fails Replaced {}
  expect files_in("current") == replacement
}

test "an edit notices a replacement whose files have the same sizes and times" {
  small_mine("mine", "stope-1")
  small_mine("other", "stope-2")
  var writer = open_to_edit("mine")
  _ = writer.session.apply(:close("t"))

  name = each("journal", "index")
  before = io.open("mine/{name}").stat()
  overwrite("mine/{name}", io.read("other/{name}"))
  file_details.set_times("mine/{name}", before.modified, before.modified)
  expect io.stat("mine/{name}") == before

  replacement = files_in("mine")
  expect writer.commit() fails Replaced {}
  expect files_in("mine") == replacement
}

test "if a mine is replaced while commands wait, an edit fails and a question asks the new one" {
  small_mine("mine", "stope")
  small_mine("backup", "store")
  expect record("backup", [:close("t")]) is none
  replacement = files_in("backup")
  how = each(Swap.folder, Swap.renamed_files)

  (_, answer, _) = tasks.all(
    () => {
      _running = open_to_edit("mine")
      _ = tasks.sleep(3s)
      swap_mine(how, replacement, "mine")
    },
    () => ask(after: 1s, lasting: 0s),
    () => {
      _ = tasks.sleep(2s)
      expect record("mine", [:open("t")]) fails Replaced {}
    },
  )

  expect answer == ["store"] and files_in("mine") == replacement
}

test "a mine's files may be links to others in its folder" {
  small_mine("mine", "stope")
  for name in ["journal", "index"] {
    io.rename("mine/{name}", "mine/{name}-2")
    file_details.make_symlink_below(io.Folder.open_to_edit("mine"), name, "{name}-2")
  }

  expect record("mine", [:close("t")]) is none
  if each(false, true) { io.remove("mine/index-2") }
  expect rebuild("mine") is (4, none)
  expect cut_off("mine") == ["stope"] and io.read("mine/index") == io.read("mine/index-2")
}
