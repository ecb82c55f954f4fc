// The command `tunnels`: its arguments and its exit codes.
import cli
import io
import system
import ./audit
import ./commit
import ./edits { Name, Refusal }
import ./folders
import ./header
import ./journal
import ./matching
import ./mine
import ./pager
import ./queue
import ./replacement
import ./requests { Reply, run_one }
import ./script { BadLine }
import ./store
import ./wording

// Nothing is saved after an edit has failed, so a cut whose search didn't finish is never saved.
claim before commit.save(_, _) { mine.apply never failed }

// The journal and the index are only written from a commit that's already durable. If an earlier
// command left it, it has been found to belong with them.
claim before commit.install(place, _, changes) {
  commit.save(place, changes) returned _
    or (commit.load(folder: place) returned some(changes)
      and matching.commit_for_both_files(folder: place) returned some(changes)
      and io.Folder.sync(place.handle) returned _)
}

// Whoever saves or installs a commit has taken the lock that keeps everyone else out.
claim before commit.save(_, _) { queue.is_alone() }
claim before commit.install(_, _, _) { queue.is_alone() }

// A commit is only saved once the mine has been found to be the one that was opened.
claim before commit.save(_, _) { last queue.Turn.is_in_place returned true }

// There's no other way to change a file.
claim never uses files except [
  files.read,
  io.make_folders,
  io.Folder.open_to_edit,
  io.Folder.lock,
  io.Folder.sync,
  system.Disk.lock,
  folders.Folder.open_file,
  queue.make_queue_file,
  commit.save,
  commit.install,
]

// Records a mine's tunnels opening and closing, and says which work areas still reach an exit.
data Options {
  mine: cli.File,  // the folder that holds the mine's files
  command: Command,
}

Options is cli.Cli { mine as "MINE", command as "COMMAND" }

type Command =
  | init  // make an empty mine
  | area(name: Name)  // add a work area, or make a place one
  | junction(name: Name)  // add a junction, or make a place one
  | exit(name: Name)  // add an exit, or make a place one
  | tunnel(name: Name, from: Name, to: Name)  // add an open tunnel between two places
  | open(tunnel: Name)  // open a tunnel, and list the work areas reconnected
  | close(tunnel: Name)  // close a tunnel, and list the work areas cut off
  | move(tunnel: Name, from: Name, to: Name)  // give a tunnel new ends
  | connected(first: Name, second: Name)  // say whether open tunnels join two places
  | status  // list the work areas that are cut off, those that aren't, and the closed tunnels
  | risks  // list the work areas that have one way out, and the tunnels that they depend on
  | escape(place: Name)  // show the ways out from a place
  | apply(script: cli.File?)  // run a script or standard input, and record all of it or none
  | drill(script: cli.File?)  // run a script or standard input, and record nothing
  | journal  // list every edit with its report, oldest first
  | check  // read both files in full, and compare the index with the journal
  | rebuild  // make a new index from the journal

const output_chunk_bytes = 1 << 16

table Exit       | code: u8 {
  refused        | 1
  bad_usage      | 2
  storage_failed | 3
  unconfirmed    | 4  // The edits may have been recorded.
}

data ScriptUnreadable { cause: io.Error }
data OutputLost { cause: io.Error }

fn say(message: Str) { io.print_error("tunnels: {message}") }

fn stop(exit: Exit, message: Str) -> u8 {
  say(message)
  exit.code
}

fn print(text: Str) {
  io.write_stdout(text) catch cause { fail OutputLost { cause } }
}

fn show(reply: Reply) {
  if reply.not_installed is some(cause) { say(wording.not_installed(cause)) }
  print(reply.text)
}

// The whole script is read before the mine is locked, so that a slow writer holds nobody up.
fn read_script(file: cli.File?) -> List<u8> {
  io.reader_or_stdin(file?.path()).read_all() catch cause { fail ScriptUnreadable { cause } }
}

fn print_journal(folder: Path) {
  history = store.open_to_read(folder).history()
  var text = ""
  history.each_entry((number, entry) => {
    text.add(wording.journaled(number, entry.change, entry.report))
    if text.size >= output_chunk_bytes { print(replace(edit text, "")) }
  })

  print(text)
}

fn run(folder: Path, command: Command) {
  show(match command {
    :init => Reply { text: "", not_installed: store.create(folder) }
    :area(name) => run_one(folder, :change(:place(:area, name)))
    :junction(name) => run_one(folder, :change(:place(:junction, name)))
    :exit(name) => run_one(folder, :change(:place(:exit, name)))
    :tunnel(name, from, to) => run_one(folder, :change(:tunnel(name, from, to)))
    :open(name) => run_one(folder, :change(:open(name)))
    :close(name) => run_one(folder, :change(:close(name)))
    :move(name, from, to) => run_one(folder, :change(:move(name, from, to)))
    :connected(first, second) => run_one(folder, :connected(first, second))
    :status => run_one(folder, :status)
    :risks => run_one(folder, :risks)
    :escape(place) => run_one(folder, :escape(place))
    :apply(script) => requests.apply(folder, read_script(script))
    :drill(script) => requests.drill(folder, read_script(script))
    :journal => return print_journal(folder)
    :check => requests.check_index(folder)
    :rebuild => requests.rebuild(folder)
  })
}

fn main() -> u8 {
  // After a refusal, a wrong command line or a storage failure, nothing was recorded.
  claim if 1 <= result <= 3 { commit.save never called }

  // A save that fails is never passed off as a success.
  claim result == 4 or commit.save never failed

  options = cli.read<Options>("tunnels") catch e { return cli.report(e) }
  run(options.mine.path(), options.command) catch failure {
    return match failure {
      Refusal(reason) => stop(:refused, wording.refusal(reason))
      BadLine(line) => stop(:refused, wording.bad_line(line))
      folders.Error(error) => stop(:refused, wording.folder_error(error))
      ScriptUnreadable(script) => stop(:bad_usage, wording.io_error(script.cause))
      store.IndexMissing(_) => stop(:storage_failed, wording.index_missing)
      header.Error(error) => stop(:storage_failed, wording.header_error(error))
      pager.Error(error) => stop(:storage_failed, wording.pager_error(error))
      journal.Damaged(at) => stop(:storage_failed, wording.journal_damaged(at))
      commit.Damaged(_) => stop(:storage_failed, wording.commit_damaged)
      matching.Error(error) => stop(:storage_failed, wording.matching_error(error))
      replacement.Replaced(_) => stop(:storage_failed, wording.mine_replaced)
      audit.Mismatch(found) => stop(:storage_failed, wording.mismatch(found))
      io.Error(error) => stop(:storage_failed, wording.io_error(error))
      commit.InDoubt(doubt) => stop(:unconfirmed, wording.in_doubt(doubt.cause))
      OutputLost(lost) => stop(:unconfirmed, wording.output_lost(lost.cause))
    }
  }

  0
}
