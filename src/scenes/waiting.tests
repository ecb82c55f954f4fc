// Several commands at once, and the order of those that wait.
import random
import sim
import server/scenarios { CommandResult, check_concurrent, run_command, start_command }
import ../folders
import ../main {
  expect_warning, files_in, five_edits, prints, reads, restore, run_on_failing_disk,
  syncs_to_save_init, with_machine, with_mine,
}
import ../store

type Hold = reader(store.Reader) | writer(store.Writer)

// Keeps `pit` open until the result is dropped, as a slow script does.
fn hold_mine(access: folders.Access) -> Hold {
  scenarios.main_host().run_function(() => match access {
    :read => Hold.reader(store.open_to_read("pit"))
    :write => Hold.writer(store.open_to_edit("pit"))
  })
}

fn arrive(command: Str) -> scenarios.HostProcess {
  process = start_command("pit {command}")
  scenarios.wait(300ms)
  process
}

fn outcome(process: scenarios.HostProcess) -> (Int?, Text) {
  (process.wait_for_exit(1m), process.stdout())
}

// Starts these commands in turn while a slow script is being applied, and returns their output.
fn run_behind_script(commands: [Str], lasting: Duration = 0s) -> List<Text> {
  script = hold_mine(:write)
  waiting = commands.map(command => arrive(command))
  scenarios.wait(lasting)
  _ = take script
  waiting.map(process => outcome(process).1)
}

// Each edit alone cuts nobody off, so one that's lost or half seen would show.
table Concurrent | arguments: Str {
  close_drive    | "pit close drive"
  close_airway   | "pit close airway"
  move_drive     | "pit move drive portal plat"
  status         | "pit status"
  risks          | "pit risks"
  escape         | "pit escape stope"
  journal        | "pit journal"
  rebuild        | "pit rebuild"
}

test "two commands at once act as if one ran after the other" (
  first: Concurrent,
  second: Concurrent,
) with scenarios {
  with_mine(() => check_concurrent(first.arguments, second.arguments, reads: reads))
}

test "of two inits at once, one makes the mine and the other is refused" with scenarios {
  with_machine(() => check_concurrent("pit init", "pit init", reads: ["pit status"]))
}

test "waiting edits are made in the order that they came" with scenarios {
  with_mine(() => {
    expect run_command("pit close decline").exit_code == 0
    for run in 0..10 {
      answers = run_behind_script(["status", "open decline", "close decline"], 250ms * run)
      expect answers[2].ends_with(" close decline: region split\n  cut off: stope\n")
    }
  })
}

test "a question doesn't overtake a closure that waits behind another question" with scenarios {
  with_mine(() => {
    answers = run_behind_script(["status", "close decline", "escape stope"])
    expect answers[2].starts_with("stope is cut off\n")
  })
}

table Waiter | command: Str {
  close      | "close drive"
  open       | "open drive"
  move       | "move drive portal stope"
  refused    | "close adit"
  apply      | "apply plan"
  rebuild    | "rebuild"
  init       | "init"
  drill      | "drill plan"
  status     | "status"
  escape     | "escape stope"
  journal    | "journal"
  check      | "check"
}

type Fate = waits | killed_at_once | killed_last

fn draw_arrivals(seed: u64) -> List<(Waiter, Fate)> {
  var rng = random.new(seed)
  List.filled_by(12, _ => {
    waiter = Waiter.all[rng.below(Waiter.all.size)]
    (waiter, if rng.below(2) == 0 { Fate.waits } else { Fate.all[rng.below(Fate.all.size)] })
  })
}

test "commands that wait act as if they ran as they came, without those that are killed" (seed: u64)
    with scenarios {
  with_machine(() => {
    scenarios.write_file("plan", five_edits)
    arrivals = draw_arrivals(seed)
    has_only_a_commit = each(false, true)
    if has_only_a_commit {
      expect_warning(run_on_failing_disk(syncs_to_save_init, "init"), "")
      scenarios.remove_file("pit/journal")
    } else {
      prints("init", "")
      expect run_command("pit apply plan").exit_code == 0
    }

    restore(files_in("pit"), "in-turn")
    script = hold_mine(each(folders.Access.all))
    processes = arrivals.map(((waiter, fate)) => {
      process = arrive(waiter.command)
      if fate is :killed_at_once { process.signal(:kill) }
      process
    })

    for i, (_, fate) in arrivals {
      if fate is :killed_last { processes[i].signal(:kill) }
    }

    _ = take script
    for i, (waiter, fate) in arrivals {
      if fate is not :waits { continue }
      expected = run_command("in-turn {waiter.command}")
      expect outcome(processes[i]) == (expected.exit_code, expected.stdout)
    }

    expect run_command("pit journal") == run_command("in-turn journal")
    expect files_in("pit")
      .all(((name, _)) => name is "commit" | "index" | "journal" | "journal.new")
  })
}

test "commands that come during a slow init keep their order" with scenarios {
  with_machine(() => {
    var operation = 0
    loop {
      operation += 1
      restore([], "pit")
      (init, started) = sim.pause_at_file_operation(
        operation,
        1m,
        () => run_command("pit init"),
        _ => {
          processes = ["exit portal", "area portal", "status"].map(command => arrive(command))
          (processes[0].exit_code() is none, processes)
        },
      )

      (did_wait, processes) = started else break
      expect init == CommandResult {}
      answers = processes.map(process => outcome(process))

      // There was no mine.
      if not did_wait and answers.all(answer => answer == (1, "")) { continue }
      expect answers == [
        (0, "#1 exit portal: added\n"),
        (0, "#2 area portal: kind changed\n  cut off: portal\n"),
        (0, "1 of 1 work area cut off\n  cut off: portal\n"),
      ]
    }
  })
}

test "a question that's suspended while it waits holds up no other question" with scenarios {
  with_mine(() => {
    before = files_in("pit")
    script = hold_mine(:write)
    suspended = arrive("status")
    suspended.signal(:stop)
    later = arrive("connected stope portal")
    expect files_in("pit") == before

    _ = take script
    expect outcome(later) == (0, "stope and portal are connected\n")
    suspended.signal(:kill)
  })
}
