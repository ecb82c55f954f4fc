// What `risks` and `escape` print.
import server/scenarios { CommandResult }
import ../main { fails_with, files_in, prints, refuses_script, run_script, with_machine, with_mine }

// Two exits on a loop, a dead end with a doubled stretch, and a store behind closed tunnels.
const plan = """
  exit portal
  exit shaft
  junction plat
  junction foot
  junction sump
  junction old
  area crib
  area stope
  area face
  area store
  area bay
  tunnel decline portal plat
  tunnel rise shaft crib
  tunnel link crib plat
  tunnel drive plat foot
  tunnel north foot stope
  tunnel east stope foot
  tunnel heading stope face
  tunnel drain plat sump
  tunnel adit old portal
  close adit
  tunnel gate store old
  close gate
  tunnel door foot store
  close door

  """

const planned_risks = """
  2 of 5 work areas with one way out, 2 cut off
    cut off: bay
    cut off: store
    one way out: face, through heading
    one way out: stope, through drive
    critical tunnel: drive, for 2 work areas
    critical tunnel: heading, for 1 work area

  """

fn with_planned_mine(scene: fn()) {
  with_machine(() => {
    prints("init", "")
    expect run_script("apply", plan).exit_code == 0
    scene()
  })
}

test "risks answers for the mine as a script's earlier lines left it" with scenarios {
  with_machine(() => {
    prints("init", "")
    result = run_script("apply", "risks\n{plan}risks\n")
    expect result.exit_code == 0
    expect result.stdout.starts_with("0 of 0 work areas with one way out, 0 cut off\n#1 exit ")
    expect result.stdout.ends_with(
      "#25 close door: region split\n  cut off: store\n{planned_risks}"
    )
  })
}

test "risks records nothing" with scenarios {
  with_planned_mine(() => {
    before = files_in("pit")
    prints("risks", planned_risks)
    expect files_in("pit") == before
  })
}

test "risks counts a single work area in the singular" with scenarios {
  with_mine(
    () => prints(
      "risks",
      """
        1 of 1 work area with one way out, 0 cut off
          one way out: stope, through decline
          critical tunnel: decline, for 1 work area

        """,
    )
  )
}

test "escape marks the critical tunnels on the only way out" with scenarios {
  with_planned_mine(
    () => prints(
      "escape face",
      """
        face has one way out
          route to portal
            heading to stope (critical)
            east to foot
            drive to plat (critical)
            decline to portal

        """,
    )
  )
}

test "escape has an answer for every kind of place, and records nothing" with scenarios {
  script = """
    escape crib
    escape sump
    escape store
    escape bay
    escape shaft

    """

  stdout = """
    crib has two ways out
      route to shaft
        rise to shaft
      route to portal
        link to plat
        decline to portal
    sump has one way out
      route to portal
        drain to plat (critical)
        decline to portal
    store is cut off
      route to portal
        door to foot (closed)
        drive to plat
        decline to portal
    bay is cut off
      no route, even with every tunnel open
    shaft is an exit

    """

  with_planned_mine(() => {
    before = files_in("pit")
    expect run_script("apply", script) == CommandResult { stdout }
    expect files_in("pit") == before
  })
}

test "risks and escape follow a drill's edits" with scenarios {
  script = """
    junction shaft
    open door
    risks
    close decline
    escape stope
    exit foot
    escape stope
    risks

    """

  stdout = """
    junction shaft: kind changed
    open door: regions joined
      reconnected: store
    4 of 5 work areas with one way out, 1 cut off
      cut off: bay
      one way out: crib, through link
      one way out: face, through heading
      one way out: stope, through drive
      one way out: store, through door
      critical tunnel: decline, for 4 work areas
      critical tunnel: drive, for 3 work areas
      critical tunnel: door, for 1 work area
      critical tunnel: heading, for 1 work area
      critical tunnel: link, for 1 work area
    close decline: region split
      cut off: crib
      cut off: face
      cut off: stope
      cut off: store
    stope is cut off
      route to portal
        east to foot
        drive to plat
        decline to portal (closed)
    exit foot: kind changed
      reconnected: crib
      reconnected: face
      reconnected: stope
      reconnected: store
    stope has two ways out
      route to foot
        east to foot
      route to foot
        north to foot
    3 of 5 work areas with one way out, 1 cut off
      cut off: bay
      one way out: crib, through link
      one way out: face, through heading
      one way out: store, through door
      critical tunnel: door, for 1 work area
      critical tunnel: drive, for 1 work area
      critical tunnel: heading, for 1 work area
      critical tunnel: link, for 1 work area
    This was a drill, and nothing was recorded.

    """

  with_planned_mine(() => {
    before = files_in("pit")
    expect run_script("drill", script) == CommandResult { stdout }
    expect files_in("pit") == before
  })
}

test "two ways out may leave out the shortest route" with scenarios {
  script = """
    tunnel slot bay foot
    open door
    open gate
    open adit
    junction ramp
    tunnel bypass bay ramp
    tunnel chute ramp sump
    junction shaft
    escape bay

    """

  stdout = """
    tunnel slot bay foot: regions joined
      reconnected: bay
    open door: regions joined
      reconnected: store
    open gate: regions joined
    open adit: ends were already connected
    junction ramp: added
    tunnel bypass bay ramp: regions joined
    tunnel chute ramp sump: ends were already connected
    junction shaft: kind changed
    bay has two ways out
      route to portal
        bypass to ramp
        chute to sump
        drain to plat
        decline to portal
      route to portal
        slot to foot
        door to store
        gate to old
        adit to portal
    This was a drill, and nothing was recorded.

    """

  with_planned_mine(() => {
    before = files_in("pit")
    expect run_script("drill", script) == CommandResult { stdout }
    expect files_in("pit") == before
  })
}

test "escape refuses an unknown place, and the script that asks about it" with scenarios {
  with_planned_mine(() => {
    fails_with("escape nowhere", 1, "there's no place named nowhere")
    refuses_script(
      "apply",
      "close heading\nescape nowhere\n",
      line: 2,
      message: "there's no place named nowhere",
    )

    prints("risks", planned_risks)
  })
}
