// What the tests in scenes/ share. They run the real main on a simulated machine.
import random
import sim
import server/scenarios {
  CommandResult, check_all_or_nothing, check_concurrent, run_command, start_command,
}
import ./backups { Files, Swap }

pub fn with_machine(scene: fn()) { scenarios.run(main, autostart: false, scene) }

// portal --decline-- plat ==drive, airway== stope
pub fn with_mine(scene: fn()) {
  with_machine(() => {
    prints("init", "")
    prints("exit portal", "#1 exit portal: added\n")
    prints("junction plat", "#2 junction plat: added\n")
    prints("area stope", "#3 area stope: added\n  cut off: stope\n")
    prints("tunnel decline portal plat", "#4 tunnel decline portal plat: regions joined\n")
    prints(
      "tunnel drive plat stope",
      "#5 tunnel drive plat stope: regions joined\n  reconnected: stope\n",
    )
    prints("tunnel airway plat stope", "#6 tunnel airway plat stope: ends were already connected\n")
    scene()
  })
}

// Every command that only reads, for the mine of `with_mine`.
pub const questions: List<Text> = [
  "status",
  "risks",
  "escape stope",
  "connected portal stope",
  "journal",
  "check",
]

// The same, as whole command lines.
pub const reads: List<Text> = questions.map(question => "pit {question}")

pub const five_edits = """
  exit portal
  junction plat
  area stope
  tunnel decline portal plat
  tunnel drive plat stope

  """

pub fn prints(arguments: Str, output: Str) {
  expect run_command("pit {arguments}") == CommandResult { stdout: output }
}

pub fn fails_with(arguments: Str, exit_code: Int, message: Str) {
  expect run_command("pit {arguments}")
    == CommandResult { exit_code, stderr: "tunnels: {message}\n" }
}

pub fn run_script(command: Str, script: Str) -> CommandResult {
  run_command("pit {command}", input: script)
}

pub fn refuses_script(command: Str, script: Str, line: Int, message: Str) {
  stderr = "tunnels: line {line}: {message}; nothing was recorded\n"
  expect run_script(command, script) == CommandResult { exit_code: 1, stderr }
}

pub fn contents(path: Str) -> List<u8> {
  scenarios.read_file_bytes(path) else panic("the file is there")
}

pub fn files_in(folder: Path) -> Files {
  scenarios.main_host().run_function(() => backups.files_in(folder))
}

pub fn restore(files: Files, folder: Path) {
  scenarios.main_host().run_function(() => backups.restore(files, folder))
}

pub fn swap_mine(how: Swap, files: Files) {
  scenarios.main_host().run_function(() => backups.swap_mine(how, files, "pit"))
}

// A save syncs the commit and then its folder. Installing it syncs the journal and then the index.
pub const syncs_to_save = 2

// Making the folder takes a sync too.
pub const syncs_to_save_init = syncs_to_save + 1

// Runs a command on a disk that fails every sync after the first few.
pub fn run_on_failing_disk(good_syncs: Int, arguments: Str, input: Str = "") -> CommandResult {
  scenarios.set_disk_fault(:error_after(good_syncs))
  result = run_command("pit {arguments}", input)
  scenarios.set_disk_fault(:ok)
  result
}

// Runs an edit or a rebuild whose commit is saved, but can't be installed.
pub fn leave_commit_waiting(arguments: Str) {
  expect run_on_failing_disk(syncs_to_save, arguments).exit_code == 0
}

pub fn expect_warning(result: CommandResult, output: Str) {
  expect result.exit_code == 0 and result.stdout == output
  expect result.stderr.starts_with(
    "tunnels: warning: recorded, but the next edit has to finish filing it: "
  )
}

test "whatever fails, a rebuild happens whole or not at all" with scenarios {
  with_mine(() => {
    scenarios.remove_file("pit/index")
    check_all_or_nothing("pit rebuild", reads: reads)
  })
}

test "whatever fails, init makes a whole mine or none" with scenarios {
  with_machine(() => check_all_or_nothing("pit init", reads: ["pit status"]))
}

test "whatever fails, a cut is seen with its replacement or not at all" with scenarios {
  with_mine(() => check_all_or_nothing("pit close drive", reads: reads))
}

test "whatever fails, a split is seen whole or not at all" with scenarios {
  with_mine(() => check_all_or_nothing("pit close decline", reads: reads))
}

test "whatever fails, a move is never seen between its closing and its opening" with scenarios {
  with_mine(() => check_all_or_nothing("pit move decline portal stope", reads: reads))
}

test "whatever fails, a script that grows both files is recorded whole or not at all"
    with scenarios {
  var script = "close decline\n"
  for i in 0..40 {
    script.add("area heading-{i}\ntunnel crosscut-{i} stope heading-{i}\n")
  }

  with_mine(() => check_all_or_nothing("pit apply", input: script, reads: reads))
}

// Each edit alone cuts nobody off, so one that's lost or half seen would show.
table Concurrent | arguments: Str {
  close_drive    | "pit close drive"
  close_airway   | "pit close airway"
  move_drive     | "pit move drive portal plat"
  status         | "pit status"
  risks          | "pit risks"
  escape         | "pit escape stope"
  journal        | "pit journal"
  rebuild        | "pit rebuild"
}

test "two commands at once act as if one ran after the other" (
  first: Concurrent,
  second: Concurrent,
) with scenarios {
  with_mine(() => check_concurrent(first.arguments, second.arguments, reads: reads))
}

test "an edit stays recorded if its report can't be printed" with scenarios {
  with_mine(() => {
    process = start_command("pit close decline")
    process.close_output()
    expect process.wait_for_exit(1m) == 4
    prints("connected stope portal", "stope and portal are not connected\n")
  })
}

test "a save that fails exits with 4, and the journal shows whether it counted" with scenarios {
  with_mine(() => {
    before = run_command("pit journal").stdout
    (good_syncs, recorded) =
      each((0, ""), (1, "#7 close decline: region split\n  cut off: stope\n"))
    result = run_on_failing_disk(good_syncs, each("close decline", "apply"), "close decline")
    expect result.exit_code == 4 and result.stdout == ""
    expect result.stderr.starts_with("tunnels: this may or may not have been recorded: ")
    prints("journal", before + recorded)
  })
}

test "an edit that's saved but not installed succeeds with a warning" with scenarios {
  with_mine(() => {
    report = "#7 close decline: region split\n  cut off: stope\n"
    command = each("close decline", "apply")
    good_syncs = syncs_to_save + each(0, 1)
    expect_warning(run_on_failing_disk(good_syncs, command, "close decline"), report)

    // Questions still work, and edits fail until the commit has been installed.
    prints("connected stope portal", "stope and portal are not connected\n")
    expect run_on_failing_disk(good_syncs: 1, arguments: "open decline").exit_code == 3
    expect run_command("pit journal").stdout.ends_with(report)
    prints("open decline", "#8 open decline: regions joined\n  reconnected: stope\n")
    prints("check", "The index agrees with the journal: 8 edits, 3 places, 3 tunnels, 1 region.\n")
  })
}

test "risks and escape see a commit that wasn't installed, and leave it waiting" with scenarios {
  with_mine(() => {
    leave_commit_waiting("close decline")
    before = files_in("pit")
    prints("risks", "0 of 1 work area with one way out, 1 cut off\n  cut off: stope\n")
    prints("escape plat", "plat is cut off\n  route to portal\n    decline to portal (closed)\n")
    expect files_in("pit") == before and scenarios.read_file_bytes("pit/commit") is not none
  })
}

test "a rebuild that's saved but not installed succeeds with a warning" with scenarios {
  with_mine(() => {
    expect_warning(
      run_on_failing_disk(syncs_to_save, "rebuild"),
      "The index was rebuilt from 6 edits.\n",
    )
    prints("check", "The index agrees with the journal: 6 edits, 3 places, 3 tunnels, 1 region.\n")
  })
}

test "an init that's saved but not installed succeeds with a warning" with scenarios {
  with_machine(() => {
    expect_warning(run_on_failing_disk(syncs_to_save_init, "init"), "")
    prints("exit portal", "#1 exit portal: added\n")
  })
}

test "of two inits at once, one makes the mine and the other is refused" with scenarios {
  with_machine(() => check_concurrent("pit init", "pit init", reads: ["pit status"]))
}

test "whenever a mine is replaced during an edit, the replacement is untouched" with scenarios {
  set_time_limit(120s)
  with_mine(() => {
    backup = files_in("pit")
    has_waiting_commit = each(false, true)
    leave_commit_waiting("close drive")
    if not has_waiting_commit { prints("close drive", "close drive: already closed\n") }

    original = files_in("pit")
    command = each("current close airway", "current rebuild")
    how = each(Swap.folder, Swap.link, Swap.files)
    var operation = 0
    loop {
      operation += 1
      restore(original, "pit")
      scenarios.main_host().run_function(() => backups.link_current_to("pit"))
      (result, swapped) = sim.pause_at_file_operation(
        operation,
        1m,
        () => run_command(command),
        _ => {
          handles = scenarios.main_host().edit_disk(disk => disk.open_count())
          swap_mine(how, backup)
          handles
        },
      )

      handles = swapped else break

      // Until it has the folder and one of its files open, the backup may be the mine that it
      // opens.
      if handles < 2 and result.exit_code == 0 {
        expect result.stdout is "#7 close airway: ends still connected\n"
          | "The index was rebuilt from 6 edits.\n"
        expect run_command("current check").exit_code == 0
      } else if how is :files and result.stderr.contains("the next edit has to finish filing it") {
        // They were swapped during the save itself, which is a limit that README.md gives.
        expect files_in("current").filter(((name, _)) => name != "commit") == backup
      } else {
        expect result.exit_code is 0 | 3 | 4
        expect files_in("current") == backup
      }
    }
  })
}

type Hold = reader(store.Reader) | writer(store.Writer)

// Keeps `pit` open until the result is dropped, as a slow script does.
fn hold_mine(access: folders.Access) -> Hold {
  scenarios.main_host().run_function(() => match access {
    :read => Hold.reader(store.open_to_read("pit"))
    :write => Hold.writer(store.open_to_edit("pit"))
  })
}

fn arrive(command: Str) -> scenarios.HostProcess {
  process = start_command("pit {command}")
  scenarios.wait(300ms)
  process
}

fn outcome(process: scenarios.HostProcess) -> (Int?, Text) {
  (process.wait_for_exit(1m), process.stdout())
}

// Starts these commands in turn while a slow script is being applied, and returns their output.
fn run_behind_script(commands: [Str], lasting: Duration = 0s) -> List<Text> {
  script = hold_mine(:write)
  waiting = commands.map(command => arrive(command))
  scenarios.wait(lasting)
  _ = take script
  waiting.map(process => outcome(process).1)
}

test "waiting edits are made in the order that they came" with scenarios {
  with_mine(() => {
    expect run_command("pit close decline").exit_code == 0
    for run in 0..10 {
      answers = run_behind_script(["status", "open decline", "close decline"], 250ms * run)
      expect answers[2].ends_with(" close decline: region split\n  cut off: stope\n")
    }
  })
}

test "a question doesn't overtake a closure that waits behind another question" with scenarios {
  with_mine(() => {
    answers = run_behind_script(["status", "close decline", "escape stope"])
    expect answers[2].starts_with("stope is cut off\n")
  })
}

table Waiter | command: Str {
  close      | "close drive"
  open       | "open drive"
  move       | "move drive portal stope"
  refused    | "close adit"
  apply      | "apply plan"
  rebuild    | "rebuild"
  init       | "init"
  drill      | "drill plan"
  status     | "status"
  escape     | "escape stope"
  journal    | "journal"
  check      | "check"
}

type Fate = waits | killed_at_once | killed_last

fn draw_arrivals(seed: u64) -> List<(Waiter, Fate)> {
  var rng = random.new(seed)
  List.filled_by(12, _ => {
    waiter = Waiter.all[rng.below(Waiter.all.size)]
    (waiter, if rng.below(2) == 0 { Fate.waits } else { Fate.all[rng.below(Fate.all.size)] })
  })
}

test "commands that wait act as if they ran as they came, without those that are killed" (seed: u64)
    with scenarios {
  with_machine(() => {
    scenarios.write_file("plan", five_edits)
    arrivals = draw_arrivals(seed)
    has_only_a_commit = each(false, true)
    if has_only_a_commit {
      expect_warning(run_on_failing_disk(syncs_to_save_init, "init"), "")
      scenarios.remove_file("pit/journal")
    } else {
      prints("init", "")
      expect run_command("pit apply plan").exit_code == 0
    }

    restore(files_in("pit"), "in-turn")
    script = hold_mine(each(folders.Access.all))
    processes = arrivals.map(((waiter, fate)) => {
      process = arrive(waiter.command)
      if fate is :killed_at_once { process.signal(:kill) }
      process
    })

    for i, (_, fate) in arrivals {
      if fate is :killed_last { processes[i].signal(:kill) }
    }

    _ = take script
    for i, (waiter, fate) in arrivals {
      if fate is not :waits { continue }
      expected = run_command("in-turn {waiter.command}")
      expect outcome(processes[i]) == (expected.exit_code, expected.stdout)
    }

    expect run_command("pit journal") == run_command("in-turn journal")
    expect files_in("pit")
      .all(((name, _)) => name is "commit" | "index" | "journal" | "journal.new")
  })
}

test "commands that come during a slow init keep their order" with scenarios {
  with_machine(() => {
    var operation = 0
    loop {
      operation += 1
      restore([], "pit")
      (init, started) = sim.pause_at_file_operation(
        operation,
        1m,
        () => run_command("pit init"),
        _ => {
          processes = ["exit portal", "area portal", "status"].map(command => arrive(command))
          (processes[0].exit_code() is none, processes)
        },
      )

      (did_wait, processes) = started else break
      expect init == CommandResult {}
      answers = processes.map(process => outcome(process))

      // There was no mine.
      if not did_wait and answers.all(answer => answer == (1, "")) { continue }
      expect answers == [
        (0, "#1 exit portal: added\n"),
        (0, "#2 area portal: kind changed\n  cut off: portal\n"),
        (0, "1 of 1 work area cut off\n  cut off: portal\n"),
      ]
    }
  })
}

test "a question that's suspended while it waits holds up no other question" with scenarios {
  with_mine(() => {
    before = files_in("pit")
    script = hold_mine(:write)
    suspended = arrive("status")
    suspended.signal(:stop)
    later = arrive("connected stope portal")
    expect files_in("pit") == before

    _ = take script
    expect outcome(later) == (0, "stope and portal are connected\n")
    suspended.signal(:kill)
  })
}
