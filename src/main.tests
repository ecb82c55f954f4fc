// What the tests in scenes/ share. They run the real main on a simulated machine.
import random
import sim
import xxh
import server/scenarios {
  CommandResult, check_all_or_nothing, check_concurrent, run_command, start_command,
}
import ./backups { Files, Swap }

pub fn with_machine(scene: fn()) { scenarios.run(main, autostart: false, scene) }

// portal --decline-- plat ==drive, airway== stope
pub fn with_mine(scene: fn()) {
  with_machine(() => {
    prints("init", "")
    prints("exit portal", "#1 exit portal: added\n")
    prints("junction plat", "#2 junction plat: added\n")
    prints("area stope", "#3 area stope: added\n  cut off: stope\n")
    prints("tunnel decline portal plat", "#4 tunnel decline portal plat: regions joined\n")
    prints(
      "tunnel drive plat stope",
      "#5 tunnel drive plat stope: regions joined\n  reconnected: stope\n",
    )
    prints("tunnel airway plat stope", "#6 tunnel airway plat stope: ends were already connected\n")
    scene()
  })
}

// Every command that only reads, for the mine of `with_mine`.
pub const questions: List<Text> = [
  "status",
  "risks",
  "escape stope",
  "connected portal stope",
  "journal",
  "check",
]

// The same, as whole command lines.
pub const reads: List<Text> = questions.map(question => "pit {question}")

pub const five_edits = """
  exit portal
  junction plat
  area stope
  tunnel decline portal plat
  tunnel drive plat stope

  """

pub fn prints(arguments: Str, output: Str) {
  expect run_command("pit {arguments}") == CommandResult { stdout: output }
}

pub fn fails_with(arguments: Str, exit_code: Int, message: Str) {
  expect run_command("pit {arguments}")
    == CommandResult { exit_code, stderr: "tunnels: {message}\n" }
}

pub fn run_script(command: Str, script: Str) -> CommandResult {
  run_command("pit {command}", input: script)
}

pub fn refuses_script(command: Str, script: Str, line: Int, message: Str) {
  stderr = "tunnels: line {line}: {message}; nothing was recorded\n"
  expect run_script(command, script) == CommandResult { exit_code: 1, stderr }
}

pub fn contents(path: Str) -> List<u8> {
  scenarios.read_file_bytes(path) else panic("the file is there")
}

pub fn files_in(folder: Path) -> Files {
  scenarios.main_host().run_function(() => backups.files_in(folder))
}

pub fn restore(files: Files, folder: Path) {
  scenarios.main_host().run_function(() => backups.restore(files, folder))
}

pub fn swap_mine(how: Swap, files: Files) {
  scenarios.main_host().run_function(() => backups.swap_mine(how, files, "pit"))
}

// A save syncs the commit and then its folder. Installing it syncs the journal and then the index.
pub const syncs_to_save = 2

// Making the folder takes a sync too.
pub const syncs_to_save_init = syncs_to_save + 1

// Runs a command on a disk that fails every sync after the first few.
pub fn run_on_failing_disk(good_syncs: Int, arguments: Str, input: Str = "") -> CommandResult {
  scenarios.set_disk_fault(:error_after(good_syncs))
  result = run_command("pit {arguments}", input)
  scenarios.set_disk_fault(:ok)
  result
}

// Runs an edit or a rebuild whose commit is saved, but can't be installed.
pub fn leave_commit_waiting(arguments: Str) {
  expect run_on_failing_disk(syncs_to_save, arguments).exit_code == 0
}

pub fn expect_warning(result: CommandResult, output: Str) {
  expect result.exit_code == 0 and result.stdout == output
  expect result.stderr.starts_with(
    "tunnels: warning: recorded, but the next edit has to finish filing it: "
  )
}

test "a damaged journal is reported" with scenarios {
  with_mine(() => {
    var bytes = contents("pit/journal")
    bytes[10] ^= 1
    scenarios.write_file("pit/journal", bytes)
    fails_with("journal", 3, "the journal is damaged at edit #1, byte 0")
  })
}

// Either a command notices the damage, or the damage is in a part that its answer doesn't need.
test "a damaged file never gives a wrong answer, and check finds it" (
  is_index: Bool,
  position: u16,
  bit: u8,
  is_cut_short: Bool,
) with scenarios {
  with_mine(() => {
    prints("check", "The index agrees with the journal: 6 edits, 3 places, 3 tunnels, 1 region.\n")
    commands = reads + ["pit close decline"]
    path = if is_index { "pit/index" } else { "pit/journal" }
    sound = files_in("pit")
    answers = commands.map(command => run_command(command))
    restore(sound, "pit")

    var bytes = contents(path)
    at = Int(position) * 257 % bytes.size
    if is_cut_short { bytes.truncate(at) } else { bytes[at] ^= 1 << (bit % 8) }
    scenarios.write_file(path, bytes)

    expect run_command("pit check").exit_code == 3
    for i, command in commands {
      answer = run_command(command)
      expect answer == answers[i] or (answer.exit_code == 3 and answer.stdout == "")
    }
  })
}

// An edit writes the header first, so a backup that's taken meanwhile can look like this.
test "an index with pages from before a closure doesn't say that its ends are connected"
    with scenarios {
  with_mine(() => {
    older = contents("pit/index")
    prints("close decline", "#7 close decline: region split\n  cut off: stope\n")
    header = contents("pit/index")[..pager.page_bytes]
    scenarios.write_file("pit/index", concat([header, older[pager.page_bytes..]]))

    before = files_in("pit")
    fails_with(
      each("connected stope portal", "status", "risks", "escape stope", "open decline", "check"),
      3,
      "the index has pages from different versions; `rebuild` makes a new one",
    )
    expect files_in("pit") == before

    prints("rebuild", "The index was rebuilt from 7 edits.\n")
    prints("connected stope portal", "stope and portal are not connected\n")
  })
}

// The index's layout depends on the order of several types' cases. If this fails, existing mines
// may no longer be read correctly, and `header.format` has to change.
test "the files' format hasn't changed" with scenarios {
  with_mine(() => {
    expect xxh.xxh32(contents("pit/index")) == 1501395795
    expect xxh.xxh32(contents("pit/journal")) == 2880736947
  })
}

test "rebuild replaces an index that's missing, damaged or out of date" with scenarios {
  with_mine(() => {
    older = contents("pit/index")
    prints("close drive", "#7 close drive: ends still connected, through airway\n")
    sound = files_in("pit")
    match each("missing", "damaged", "out of date") {
      "missing" => scenarios.remove_file("pit/index")
      "damaged" => scenarios.write_file("pit/index", List.filled(9000, u8(7)))
      else => scenarios.write_file("pit/index", older)
    }

    expect run_command("pit status").exit_code == 3
    prints("rebuild", "The index was rebuilt from 7 edits.\n")
    expect files_in("pit") == sound
  })
}

test "rebuild doesn't quietly drop edits that the journal has lost" with scenarios {
  with_mine(() => {
    older = contents("pit/journal")
    prints("close airway", "#7 close airway: ends still connected\n")
    (shorter, edits) = each((older, 6), (List<u8>(), 0))
    scenarios.write_file("pit/journal", shorter)
    fails_with("rebuild", 3, journal_mismatch)

    scenarios.remove_file("pit/index")
    prints("rebuild", "The index was rebuilt from {edits} edits.\n")
  })
}

const journal_mismatch = "the journal doesn't match the edits that the index was made from; "
  + "removing the index accepts this journal and may give up edits"

test "rebuild doesn't drop a closure for the journal of another copy of the mine" with scenarios {
  with_mine(() => {
    restore(files_in("pit"), "copy")
    prints("close decline", "#7 close decline: region split\n  cut off: stope\n")
    expect run_command("copy area store").exit_code == 0
    scenarios.write_file("pit/journal", contents("copy/journal"))

    before = files_in("pit")
    fails_with("rebuild", 3, journal_mismatch)
    expect files_in("pit") == before

    scenarios.remove_file("pit/index")
    prints("rebuild", "The index was rebuilt from 7 edits.\n")
    prints("connected stope portal", "stope and portal are connected\n")
  })
}

test "whatever fails, a rebuild happens whole or not at all" with scenarios {
  with_mine(() => {
    scenarios.remove_file("pit/index")
    check_all_or_nothing("pit rebuild", reads: reads)
  })
}

test "whatever fails, init makes a whole mine or none" with scenarios {
  with_machine(() => check_all_or_nothing("pit init", reads: ["pit status"]))
}

test "whatever fails, a cut is seen with its replacement or not at all" with scenarios {
  with_mine(() => check_all_or_nothing("pit close drive", reads: reads))
}

test "whatever fails, a split is seen whole or not at all" with scenarios {
  with_mine(() => check_all_or_nothing("pit close decline", reads: reads))
}

test "whatever fails, a move is never seen between its closing and its opening" with scenarios {
  with_mine(() => check_all_or_nothing("pit move decline portal stope", reads: reads))
}

test "whatever fails, a script that grows both files is recorded whole or not at all"
    with scenarios {
  var script = "close decline\n"
  for i in 0..40 {
    script.add("area heading-{i}\ntunnel crosscut-{i} stope heading-{i}\n")
  }

  with_mine(() => check_all_or_nothing("pit apply", input: script, reads: reads))
}

// Each edit alone cuts nobody off, so one that's lost or half seen would show.
table Concurrent | arguments: Str {
  close_drive    | "pit close drive"
  close_airway   | "pit close airway"
  move_drive     | "pit move drive portal plat"
  status         | "pit status"
  risks          | "pit risks"
  escape         | "pit escape stope"
  journal        | "pit journal"
  rebuild        | "pit rebuild"
}

test "two commands at once act as if one ran after the other" (
  first: Concurrent,
  second: Concurrent,
) with scenarios {
  with_mine(() => check_concurrent(first.arguments, second.arguments, reads: reads))
}

test "an edit stays recorded if its report can't be printed" with scenarios {
  with_mine(() => {
    process = start_command("pit close decline")
    process.close_output()
    expect process.wait_for_exit(1m) == 4
    prints("connected stope portal", "stope and portal are not connected\n")
  })
}

test "a save that fails exits with 4, and the journal shows whether it counted" with scenarios {
  with_mine(() => {
    before = run_command("pit journal").stdout
    (good_syncs, recorded) =
      each((0, ""), (1, "#7 close decline: region split\n  cut off: stope\n"))
    result = run_on_failing_disk(good_syncs, each("close decline", "apply"), "close decline")
    expect result.exit_code == 4 and result.stdout == ""
    expect result.stderr.starts_with("tunnels: this may or may not have been recorded: ")
    prints("journal", before + recorded)
  })
}

test "an edit that's saved but not installed succeeds with a warning" with scenarios {
  with_mine(() => {
    report = "#7 close decline: region split\n  cut off: stope\n"
    command = each("close decline", "apply")
    good_syncs = syncs_to_save + each(0, 1)
    expect_warning(run_on_failing_disk(good_syncs, command, "close decline"), report)

    // Questions still work, and edits fail until the commit has been installed.
    prints("connected stope portal", "stope and portal are not connected\n")
    expect run_on_failing_disk(good_syncs: 1, arguments: "open decline").exit_code == 3
    expect run_command("pit journal").stdout.ends_with(report)
    prints("open decline", "#8 open decline: regions joined\n  reconnected: stope\n")
    prints("check", "The index agrees with the journal: 8 edits, 3 places, 3 tunnels, 1 region.\n")
  })
}

test "risks and escape see a commit that wasn't installed, and leave it waiting" with scenarios {
  with_mine(() => {
    leave_commit_waiting("close decline")
    before = files_in("pit")
    prints("risks", "0 of 1 work area with one way out, 1 cut off\n  cut off: stope\n")
    prints("escape plat", "plat is cut off\n  route to portal\n    decline to portal (closed)\n")
    expect files_in("pit") == before and scenarios.read_file_bytes("pit/commit") is not none
  })
}

test "a rebuild that's saved but not installed succeeds with a warning" with scenarios {
  with_mine(() => {
    expect_warning(
      run_on_failing_disk(syncs_to_save, "rebuild"),
      "The index was rebuilt from 6 edits.\n",
    )
    prints("check", "The index agrees with the journal: 6 edits, 3 places, 3 tunnels, 1 region.\n")
  })
}

test "an init that's saved but not installed succeeds with a warning" with scenarios {
  with_machine(() => {
    expect_warning(run_on_failing_disk(syncs_to_save_init, "init"), "")
    prints("exit portal", "#1 exit portal: added\n")
  })
}

test "another mine's journal is refused beside a commit that wasn't installed" with scenarios {
  with_machine(() => {
    for (folder, name) in [("pit", "north"), ("other", "south")] {
      expect run_command("{folder} init").exit_code == 0
      expect run_command("{folder} exit {name}").exit_code == 0
    }

    leave_commit_waiting("rebuild")
    scenarios.write_file("pit/journal", contents("other/journal"))
    fails_with(
      each("journal", "check", "status", "area sump"),
      3,
      "the journal isn't the one that the index was made from",
    )
  })
}

test "an index from an older backup is refused beside a commit that wasn't installed"
    with scenarios {
  with_mine(() => {
    // These put the last edit on other pages than the closure's.
    expect run_script("apply", List.filled_by(40, i => "area heading-{i}\n").join("")).exit_code
      == 0
    older = contents("pit/index")
    prints("close decline", "#47 close decline: region split\n  cut off: stope\n")
    leave_commit_waiting("junction heading-39")
    scenarios.write_file("pit/index", older)

    before = files_in("pit")
    fails_with(
      each("connected plat portal", "status", "area sump"),
      3,
      "the journal isn't the one that the index was made from",
    )
    expect files_in("pit") == before

    prints("rebuild", "The index was rebuilt from 48 edits.\n")
    prints("connected plat portal", "plat and portal are not connected\n")
  })
}

// Restoring a backup that has no commit leaves the folder's own commit where it is.
test "a commit isn't installed over an edit that another copy of the mine made" with scenarios {
  with_mine(() => {
    restore(files_in("pit"), "copy")
    expect run_command("copy area south").exit_code == 0
    leave_commit_waiting("area north")
    swap_mine(:contents, files_in("copy"))

    before = files_in("pit")
    fails_with(
      each("area sump", "rebuild", "status", "journal", "check"),
      3,
      "the commit file doesn't belong with this journal",
    )
    expect files_in("pit") == before

    scenarios.remove_file("pit/commit")
    prints("rebuild", "The index was rebuilt from 7 edits.\n")
    prints("area south", "area south: already on file\n")
  })
}

test "a damaged commit stops every command, until it's given up" with scenarios {
  with_mine(() => {
    leave_commit_waiting("close decline")
    var bytes = contents("pit/commit")
    bytes[bytes.size / 2] ^= 1
    scenarios.write_file("pit/commit", bytes)

    before = files_in("pit")
    for command in questions + ["area sump", "rebuild"] {
      fails_with(command, 3, "the commit file is damaged")
    }

    expect files_in("pit") == before
    scenarios.remove_file("pit/commit")
    expect run_command("pit rebuild").exit_code == 0 and run_command("pit check").exit_code == 0
  })
}

test "a commit isn't installed over a journal that was cut short, or a missing index"
    with scenarios {
  with_mine(() => {
    older = contents("pit/journal")
    prints("close airway", "#7 close airway: ends still connected\n")
    leave_commit_waiting("close decline")
    if each(true, false) {
      scenarios.write_file("pit/journal", older)
      fails_with("area sump", 3, "the commit file doesn't belong with this journal")
      expect contents("pit/journal") == older
    } else {
      scenarios.remove_file("pit/index")
      fails_with("area sump", 3, "\"pit/index\": no such file or folder")
      prints("rebuild", "The index was rebuilt from 8 edits.\n")
    }
  })
}

// Changes the index as a bug or another version would, leaving its checksums right.
fn rewrite_index(change: fn(edit pager.Pager) fails pager.Error | io.Error) {
  var pages = pager.Pager.open(none, [pager.Run { first_page: 0, bytes: contents("pit/index") }])
  change(edit pages)
  scenarios.write_file("pit/index", pages.into_changes().flat_map(run => run.bytes))
}

test "an index in another format is refused" with scenarios {
  with_mine(() => {
    rewrite_index((edit pages) => pages.set_header(:format, pages.header(:format) + 1))
    command = each("status", "area sump", "rebuild")
    fails_with(command, 3, "the index has a format that this version doesn't know")
  })
}

test "an index in the earlier format has to be rebuilt, which keeps every edit" with scenarios {
  with_mine(() => {
    (sound, history) = (files_in("pit"), run_command("pit journal").stdout)
    rewrite_index((edit pages) => pages.set_header(:format, "CTF1".le32(0) else panic("4 bytes")))
    command = each("status", "area sump")
    fails_with(command, 3, "the index is from an earlier version; `rebuild` makes a new one")
    prints("rebuild", "The index was rebuilt from 6 edits.\n")
    prints("journal", history)
    expect files_in("pit") == sound
  })
}

test "check exits with 3 if the index and the journal disagree" with scenarios {
  with_mine(() => {
    rewrite_index((edit pages) => pages.set_header(:tunnels, 0))
    fails_with("check", 3, "the index and the journal disagree about how many tunnels there are")
  })
}

test "of two inits at once, one makes the mine and the other is refused" with scenarios {
  with_machine(() => check_concurrent("pit init", "pit init", reads: ["pit status"]))
}

test "whenever a mine is replaced during an edit, the replacement is untouched" with scenarios {
  set_time_limit(120s)
  with_mine(() => {
    backup = files_in("pit")
    has_waiting_commit = each(false, true)
    leave_commit_waiting("close drive")
    if not has_waiting_commit { prints("close drive", "close drive: already closed\n") }

    original = files_in("pit")
    command = each("current close airway", "current rebuild")
    how = each(Swap.folder, Swap.link, Swap.files)
    var operation = 0
    loop {
      operation += 1
      restore(original, "pit")
      scenarios.main_host().run_function(() => backups.link_current_to("pit"))
      (result, swapped) = sim.pause_at_file_operation(
        operation,
        1m,
        () => run_command(command),
        _ => {
          handles = scenarios.main_host().edit_disk(disk => disk.open_count())
          swap_mine(how, backup)
          handles
        },
      )

      handles = swapped else break

      // Until it has the folder and one of its files open, the backup may be the mine that it
      // opens.
      if handles < 2 and result.exit_code == 0 {
        expect result.stdout is "#7 close airway: ends still connected\n"
          | "The index was rebuilt from 6 edits.\n"
        expect run_command("current check").exit_code == 0
      } else if how is :files and result.stderr.contains("the next edit has to finish filing it") {
        // They were swapped during the save itself, which is a limit that README.md gives.
        expect files_in("current").filter(((name, _)) => name != "commit") == backup
      } else {
        expect result.exit_code is 0 | 3 | 4
        expect files_in("current") == backup
      }
    }
  })
}

type Hold = reader(store.Reader) | writer(store.Writer)

// Keeps `pit` open until the result is dropped, as a slow script does.
fn hold_mine(access: folders.Access) -> Hold {
  scenarios.main_host().run_function(() => match access {
    :read => Hold.reader(store.open_to_read("pit"))
    :write => Hold.writer(store.open_to_edit("pit"))
  })
}

fn arrive(command: Str) -> scenarios.HostProcess {
  process = start_command("pit {command}")
  scenarios.wait(300ms)
  process
}

fn outcome(process: scenarios.HostProcess) -> (Int?, Text) {
  (process.wait_for_exit(1m), process.stdout())
}

// Starts these commands in turn while a slow script is being applied, and returns their output.
fn run_behind_script(commands: [Str], lasting: Duration = 0s) -> List<Text> {
  script = hold_mine(:write)
  waiting = commands.map(command => arrive(command))
  scenarios.wait(lasting)
  _ = take script
  waiting.map(process => outcome(process).1)
}

test "waiting edits are made in the order that they came" with scenarios {
  with_mine(() => {
    expect run_command("pit close decline").exit_code == 0
    for run in 0..10 {
      answers = run_behind_script(["status", "open decline", "close decline"], 250ms * run)
      expect answers[2].ends_with(" close decline: region split\n  cut off: stope\n")
    }
  })
}

test "a question doesn't overtake a closure that waits behind another question" with scenarios {
  with_mine(() => {
    answers = run_behind_script(["status", "close decline", "escape stope"])
    expect answers[2].starts_with("stope is cut off\n")
  })
}

table Waiter | command: Str {
  close      | "close drive"
  open       | "open drive"
  move       | "move drive portal stope"
  refused    | "close adit"
  apply      | "apply plan"
  rebuild    | "rebuild"
  init       | "init"
  drill      | "drill plan"
  status     | "status"
  escape     | "escape stope"
  journal    | "journal"
  check      | "check"
}

type Fate = waits | killed_at_once | killed_last

fn draw_arrivals(seed: u64) -> List<(Waiter, Fate)> {
  var rng = random.new(seed)
  List.filled_by(12, _ => {
    waiter = Waiter.all[rng.below(Waiter.all.size)]
    (waiter, if rng.below(2) == 0 { Fate.waits } else { Fate.all[rng.below(Fate.all.size)] })
  })
}

test "commands that wait act as if they ran as they came, without those that are killed" (seed: u64)
    with scenarios {
  with_machine(() => {
    scenarios.write_file("plan", five_edits)
    arrivals = draw_arrivals(seed)
    has_only_a_commit = each(false, true)
    if has_only_a_commit {
      expect_warning(run_on_failing_disk(syncs_to_save_init, "init"), "")
      scenarios.remove_file("pit/journal")
    } else {
      prints("init", "")
      expect run_command("pit apply plan").exit_code == 0
    }

    restore(files_in("pit"), "in-turn")
    script = hold_mine(each(folders.Access.all))
    processes = arrivals.map(((waiter, fate)) => {
      process = arrive(waiter.command)
      if fate is :killed_at_once { process.signal(:kill) }
      process
    })

    for i, (_, fate) in arrivals {
      if fate is :killed_last { processes[i].signal(:kill) }
    }

    _ = take script
    for i, (waiter, fate) in arrivals {
      if fate is not :waits { continue }
      expected = run_command("in-turn {waiter.command}")
      expect outcome(processes[i]) == (expected.exit_code, expected.stdout)
    }

    expect run_command("pit journal") == run_command("in-turn journal")
    expect files_in("pit")
      .all(((name, _)) => name is "commit" | "index" | "journal" | "journal.new")
  })
}

test "commands that come during a slow init keep their order" with scenarios {
  with_machine(() => {
    var operation = 0
    loop {
      operation += 1
      restore([], "pit")
      (init, started) = sim.pause_at_file_operation(
        operation,
        1m,
        () => run_command("pit init"),
        _ => {
          processes = ["exit portal", "area portal", "status"].map(command => arrive(command))
          (processes[0].exit_code() is none, processes)
        },
      )

      (did_wait, processes) = started else break
      expect init == CommandResult {}
      answers = processes.map(process => outcome(process))

      // There was no mine.
      if not did_wait and answers.all(answer => answer == (1, "")) { continue }
      expect answers == [
        (0, "#1 exit portal: added\n"),
        (0, "#2 area portal: kind changed\n  cut off: portal\n"),
        (0, "1 of 1 work area cut off\n  cut off: portal\n"),
      ]
    }
  })
}

test "a question that's suspended while it waits holds up no other question" with scenarios {
  with_mine(() => {
    before = files_in("pit")
    script = hold_mine(:write)
    suspended = arrive("status")
    suspended.signal(:stop)
    later = arrive("connected stope portal")
    expect files_in("pit") == before

    _ = take script
    expect outcome(later) == (0, "stope and portal are connected\n")
    suspended.signal(:kill)
  })
}
