// Everyday commands: edits, the journal, refusals and naming a mine.
import server/scenarios { CommandResult, run_command }
import ../main { fails_with, files_in, five_edits, prints, with_machine, with_mine }

test "tunnels close and open, and each edit has its report" with scenarios {
  with_mine(() => {
    prints("close drive", "#7 close drive: ends still connected, through airway\n")
    prints("connected stope portal", "stope and portal are connected\n")
    prints("close airway", "#8 close airway: region split\n  cut off: stope\n")
    prints("connected stope portal", "stope and portal are not connected\n")
    prints(
      "status",
      "1 of 1 work area cut off\n  cut off: stope\n  closed tunnel: airway\n  closed tunnel: drive\n",
    )
    prints("open drive", "#9 open drive: regions joined\n  reconnected: stope\n")
    prints("open airway", "#10 open airway: ends were already connected\n")
    prints("close airway", "#11 close airway: ends still connected\n")
    prints(
      "status",
      "0 of 1 work area cut off\n  reaches an exit: stope\n  closed tunnel: airway\n",
    )
    prints("area portal", "#12 area portal: kind changed\n  cut off: portal\n  cut off: stope\n")
  })
}

test "an edit that changes nothing isn't journaled" with scenarios {
  with_mine(() => {
    prints("open drive", "open drive: already open\n")
    prints("area stope", "area stope: already on file\n")
    prints("close airway", "#7 close airway: ends still connected\n")
    prints("close airway", "close airway: already closed\n")
  })
}

test "the journal repeats every report" with scenarios {
  with_machine(() => {
    prints("init", "")
    prints("journal", "")
    var reports = ""
    for change in ["exit a", "area b", "tunnel t a b", "tunnel u b a", "close t", "close u"] {
      reports.add(run_command("pit {change}").stdout)
      prints("journal", reports)
    }

    expect reports.ends_with("#6 close u: region split\n  cut off: b\n")
  })
}

test "a refused command changes nothing" with scenarios {
  with_mine(() => {
    before = files_in("pit")
    fails_with("close adit", 1, "there's no tunnel named adit")
    fails_with("connected stope Portal", 1, "there's no place named Portal")
    fails_with("tunnel loop plat plat", 1, "tunnel loop has to join two different places")
    fails_with("tunnel drive portal stope", 1, "tunnel drive already joins plat and stope")
    fails_with("init", 1, "that folder already has a mine's files")
    expect run_command("pit area 'two words'").exit_code == 2
    expect run_command("pit close").exit_code == 2
    expect files_in("pit") == before
  })
}

test "only init makes a mine" with scenarios {
  with_machine(() => {
    fails_with(
      each("status", "risks", "escape stope", "exit portal", "rebuild"),
      1,
      "there's no mine in that folder; `init` makes one",
    )
  })
}

test "a path that ends in /. names the same mine" with scenarios {
  with_machine(() => {
    path = each("pit/.", "pit/./.", "pit//.")
    expect run_command("{path} status") == run_command("pit status")
    expect run_command("{path} init") == CommandResult {}
    expect run_command("{path} apply", input: five_edits) == run_command("pit journal")
    expect run_command("{path} move drive portal stope")
      == CommandResult { stdout: "#6 move drive portal stope: moved\n" }
    expect run_command("{path} apply", input: "close drive\nescape stope\n") == CommandResult {
      stdout: """
        #7 close drive: region split
          cut off: stope
        stope is cut off
          route to portal
            drive to portal (closed)

        """,
    }

    expect run_command("{path} rebuild")
      == CommandResult { stdout: "The index was rebuilt from 7 edits.\n" }
    prints("status", "1 of 1 work area cut off\n  cut off: stope\n  closed tunnel: drive\n")
    for command in ["status", "risks", "drill", "journal", "check", "init"] {
      expect run_command("{path} {command}") == run_command("pit {command}")
    }
  })
}
