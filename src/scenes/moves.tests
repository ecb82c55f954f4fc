// Correcting a tunnel with `move`.
import server/scenarios { CommandResult, run_command }
import ../main { fails_with, files_in, prints, refuses_script, run_script, with_machine }

// The drive should have gone to the stope, and the door to the store.
const mistyped_plan = """
  exit portal
  junction plat
  junction foot
  area stope
  area store
  area crib
  tunnel decline portal plat
  tunnel ramp plat foot
  tunnel drive plat store
  tunnel link plat crib
  tunnel door plat stope
  close door

  """

const mistyped_reports = """
  #1 exit portal: added
  #2 junction plat: added
  #3 junction foot: added
  #4 area stope: added
    cut off: stope
  #5 area store: added
    cut off: store
  #6 area crib: added
    cut off: crib
  #7 tunnel decline portal plat: regions joined
  #8 tunnel ramp plat foot: regions joined
  #9 tunnel drive plat store: regions joined
    reconnected: store
  #10 tunnel link plat crib: regions joined
    reconnected: crib
  #11 tunnel door plat stope: regions joined
    reconnected: stope
  #12 close door: region split
    cut off: stope

  """

const drive_moved = "#13 move drive plat stope: moved\n  cut off: store\n  reconnected: stope\n"

const corrections =
  "move door foot store\nmove door store foot\ntunnel drive stope plat\nescape store\nstatus\n"

fn with_corrected_mine(scene: fn()) {
  with_machine(() => {
    prints("init", "")
    for script in [mistyped_plan, "move drive plat stope", corrections] {
      expect run_script("apply", script).exit_code == 0
    }

    scene()
  })
}

test "moves correct a mistyped plan, and questions go by the new ends" with scenarios {
  stdout = """
    #14 move door foot store: moved
    move door store foot: already on file
    tunnel drive stope plat: already on file
    store is cut off
      route to portal
        door to foot (closed)
        ramp to plat
        decline to portal
    1 of 3 work areas cut off
      cut off: store
      reaches an exit: crib
      reaches an exit: stope
      closed tunnel: door

    """

  with_machine(() => {
    prints("init", "")
    scenarios.write_file("plan.txt", mistyped_plan)
    prints("apply plan.txt", mistyped_reports)
    prints("move drive plat stope", drive_moved)
    expect run_script("apply", corrections) == CommandResult { stdout }
  })
}

test "journal, check and rebuild know of moves" with scenarios {
  with_corrected_mine(() => {
    prints(
      "check",
      "The index agrees with the journal: 14 edits, 6 places, 5 tunnels, 2 regions.\n",
    )
    prints("journal", "{mistyped_reports}{drive_moved}#14 move door foot store: moved\n")

    before = files_in("pit")
    scenarios.remove_file("pit/index")
    prints("rebuild", "The index was rebuilt from 14 edits.\n")
    expect files_in("pit") == before
  })
}

test "a drill's questions follow its moves" with scenarios {
  script = """
    tunnel airway crib portal
    move link store stope
    escape store
    move decline portal crib
    connected plat portal
    risks

    """

  stdout = """
    tunnel airway crib portal: ends were already connected
    move link store stope: moved
      reconnected: store
    store has one way out
      route to portal
        link to stope (critical)
        drive to plat (critical)
        decline to portal (critical)
    move decline portal crib: moved
      cut off: stope
      cut off: store
    plat and portal are not connected
    0 of 3 work areas with one way out, 2 cut off
      cut off: stope
      cut off: store
    This was a drill, and nothing was recorded.

    """

  with_corrected_mine(() => {
    before = files_in("pit")
    expect run_script("drill", script) == CommandResult { stdout }
    expect files_in("pit") == before
  })
}

test "a move that's refused, or already on file, changes nothing" with scenarios {
  with_corrected_mine(() => {
    before = files_in("pit")
    prints("move drive plat stope", "move drive plat stope: already on file\n")
    prints("move drive stope plat", "move drive stope plat: already on file\n")
    fails_with("move adit nowhere nowhere", 1, "there's no tunnel named adit")
    fails_with("move drive nowhere nowhere", 1, "there's no place named nowhere")
    fails_with("move drive plat plat", 1, "tunnel drive has to join two different places")
    fails_with("tunnel drive plat store", 1, "tunnel drive already joins plat and stope")
    expect run_command("pit move drive plat").exit_code == 2
    refuses_script(
      "apply",
      "move drive plat store\nmove ramp plat nowhere\n",
      line: 2,
      message: "there's no place named nowhere",
    )

    expect files_in("pit") == before
  })
}
