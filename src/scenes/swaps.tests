// A mine that's replaced while a command is running.
import sim
import server/scenarios { run_command }
import ../backups { Swap }
import ../main { files_in, leave_commit_waiting, prints, restore, swap_mine, with_mine }

test "whenever a mine is replaced during an edit, the replacement is untouched" with scenarios {
  set_time_limit(120s)
  with_mine(() => {
    backup = files_in("pit")
    has_waiting_commit = each(false, true)
    leave_commit_waiting("close drive")
    if not has_waiting_commit { prints("close drive", "close drive: already closed\n") }

    original = files_in("pit")
    command = each("current close airway", "current rebuild")
    how = each(Swap.folder, Swap.link, Swap.files)
    var operation = 0
    loop {
      operation += 1
      restore(original, "pit")
      scenarios.main_host().run_function(() => backups.link_current_to("pit"))
      (result, swapped) = sim.pause_at_file_operation(
        operation,
        1m,
        () => run_command(command),
        _ => {
          handles = scenarios.main_host().edit_disk(disk => disk.open_count())
          swap_mine(how, backup)
          handles
        },
      )

      handles = swapped else break

      // Until it has the folder and one of its files open, the backup may be the mine that it
      // opens.
      if handles < 2 and result.exit_code == 0 {
        expect result.stdout is "#7 close airway: ends still connected\n"
          | "The index was rebuilt from 6 edits.\n"
        expect run_command("current check").exit_code == 0
      } else if how is :files and result.stderr.contains("the next edit has to finish filing it") {
        // They were swapped during the save itself, which is a limit that README.md gives.
        expect files_in("current").filter(((name, _)) => name != "commit") == backup
      } else {
        expect result.exit_code is 0 | 3 | 4
        expect files_in("current") == backup
      }
    }
  })
}
