// What the tests in scenes/ share. They run the real main on a simulated machine.
import server/scenarios { CommandResult, run_command }
import ./backups { Files, Swap }

pub fn with_machine(scene: fn()) { scenarios.run(main, autostart: false, scene) }

// portal --decline-- plat ==drive, airway== stope
pub fn with_mine(scene: fn()) {
  with_machine(() => {
    prints("init", "")
    prints("exit portal", "#1 exit portal: added\n")
    prints("junction plat", "#2 junction plat: added\n")
    prints("area stope", "#3 area stope: added\n  cut off: stope\n")
    prints("tunnel decline portal plat", "#4 tunnel decline portal plat: regions joined\n")
    prints(
      "tunnel drive plat stope",
      "#5 tunnel drive plat stope: regions joined\n  reconnected: stope\n",
    )
    prints("tunnel airway plat stope", "#6 tunnel airway plat stope: ends were already connected\n")
    scene()
  })
}

// Every command that only reads, for the mine of `with_mine`.
pub const questions: List<Text> = [
  "status",
  "risks",
  "escape stope",
  "connected portal stope",
  "journal",
  "check",
]

// The same, as whole command lines.
pub const reads: List<Text> = questions.map(question => "pit {question}")

pub const five_edits = """
  exit portal
  junction plat
  area stope
  tunnel decline portal plat
  tunnel drive plat stope

  """

pub fn prints(arguments: Str, output: Str) {
  expect run_command("pit {arguments}") == CommandResult { stdout: output }
}

pub fn fails_with(arguments: Str, exit_code: Int, message: Str) {
  expect run_command("pit {arguments}")
    == CommandResult { exit_code, stderr: "tunnels: {message}\n" }
}

pub fn run_script(command: Str, script: Str) -> CommandResult {
  run_command("pit {command}", input: script)
}

pub fn refuses_script(command: Str, script: Str, line: Int, message: Str) {
  stderr = "tunnels: line {line}: {message}; nothing was recorded\n"
  expect run_script(command, script) == CommandResult { exit_code: 1, stderr }
}

pub fn contents(path: Str) -> List<u8> {
  scenarios.read_file_bytes(path) else panic("the file is there")
}

pub fn files_in(folder: Path) -> Files {
  scenarios.main_host().run_function(() => backups.files_in(folder))
}

pub fn restore(files: Files, folder: Path) {
  scenarios.main_host().run_function(() => backups.restore(files, folder))
}

pub fn swap_mine(how: Swap, files: Files) {
  scenarios.main_host().run_function(() => backups.swap_mine(how, files, "pit"))
}

// A save syncs the commit and then its folder. Installing it syncs the journal and then the index.
pub const syncs_to_save = 2

// Making the folder takes a sync too.
pub const syncs_to_save_init = syncs_to_save + 1

// Runs a command on a disk that fails every sync after the first few.
pub fn run_on_failing_disk(good_syncs: Int, arguments: Str, input: Str = "") -> CommandResult {
  scenarios.set_disk_fault(:error_after(good_syncs))
  result = run_command("pit {arguments}", input)
  scenarios.set_disk_fault(:ok)
  result
}

// Runs an edit or a rebuild whose commit is saved, but can't be installed.
pub fn leave_commit_waiting(arguments: Str) {
  expect run_on_failing_disk(syncs_to_save, arguments).exit_code == 0
}

pub fn expect_warning(result: CommandResult, output: Str) {
  expect result.exit_code == 0 and result.stdout == output
  expect result.stderr.starts_with(
    "tunnels: warning: recorded, but the next edit has to finish filing it: "
  )
}
