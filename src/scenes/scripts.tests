// Scripts, as `apply` and `drill` run them.
import server/scenarios { CommandResult }
import ../main { fails_with, files_in, prints, refuses_script, run_script, with_machine, with_mine }

test "a script's questions see its earlier edits" with scenarios {
  with_mine(() => {
    script =
      "\u{feff}# Rockfall\r\nclose airway\r\n\r\nclose drive\r\nclose drive\r\nconnected plat stope"
    scenarios.write_file("rockfall", script)
    prints(
      "apply rockfall",
      """
        #7 close airway: ends still connected
        #8 close drive: region split
          cut off: stope
        close drive: already closed
        plat and stope are not connected

        """,
    )
    prints("connected plat stope", "plat and stope are not connected\n")
  })
}

test "a drill reports what would happen, and changes nothing" with scenarios {
  with_mine(() => {
    before = files_in("pit")
    expect run_script("drill", "close decline\nstatus\n") == CommandResult {
      stdout: """
        close decline: region split
          cut off: stope
        1 of 1 work area cut off
          cut off: stope
          closed tunnel: decline
        This was a drill, and nothing was recorded.

        """,
    }

    expect files_in("pit") == before
  })
}

test "one bad line refuses a whole script" with scenarios {
  with_mine(() => {
    before = files_in("pit")
    (line, message) = each(
      ("close adit", "there's no tunnel named adit"),
      ("area \u{7}", "a name must be one word, with no control characters"),
    )
    refuses_script(
      each("apply", "drill"),
      "close decline\n\n{line}\nclose drive\n",
      line: 3,
      message: message,
    )

    fails_with("apply missing", 2, "\"missing\": no such file or folder")
    expect files_in("pit") == before
  })
}

test "a script with CR for its line ends isn't skipped as one long comment" with scenarios {
  with_mine(() => {
    refuses_script(
      each("apply", "drill"),
      "# Rockfall\rclose decline\r",
      line: 1,
      message: "a line has to end with LF or CR LF",
    )
  })
}

test "a mine is entered from an untidy script, and outlasts refusals and a ruined index"
    with scenarios {
  script = """
    \u{feff}# Level 5
    exit portal
    junction plat
    area stope
    area Store

    tunnel decline portal plat
    tunnel drive plat stope
    tunnel stope stope plat
    tunnel door plat Store
      # Rockfall
    close drive
    close drive
    tunnel drive plat stope
    open decline
    close door
    connected Store Store
    """

  reports = """
    #1 exit portal: added
    #2 junction plat: added
    #3 area stope: added
      cut off: stope
    #4 area Store: added
      cut off: Store
    #5 tunnel decline portal plat: regions joined
    #6 tunnel drive plat stope: regions joined
      reconnected: stope
    #7 tunnel stope stope plat: ends were already connected
    #8 tunnel door plat Store: regions joined
      reconnected: Store
    #9 close drive: ends still connected, through stope
    close drive: already closed
    tunnel drive plat stope: already on file
    open decline: already open
    #10 close door: region split
      cut off: Store
    Store and Store are connected

    """

  status = """
    2 of 3 work areas cut off
      cut off: -100L
      cut off: Store
      reaches an exit: stope
      closed tunnel: door
      closed tunnel: drive

    """

  with_machine(() => {
    prints("init", "")
    scenarios.write_file("level5.txt", script.replace("\n", "\r\n"))
    prints("apply level5.txt", reports)
    prints("area -- -100L", "#11 area -100L: added\n  cut off: -100L\n")
    refuses_script(
      "apply",
      "open door\n# Rockfall\rclose decline\r",
      line: 2,
      message: "a line has to end with LF or CR LF",
    )

    fails_with("init", 1, "that folder already has a mine's files")

    scenarios.write_file("pit/index", "not an index\n")
    fails_with("status", 3, "page 0 of the index is damaged; `rebuild` makes a new index")
    prints("rebuild", "The index was rebuilt from 11 edits.\n")
    prints("status", status)
  })
}
