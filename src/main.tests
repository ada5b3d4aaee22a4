// The helpers for the tests in main_tests/, which has a file for each topic. Those run the real
// main on a simulated machine. The scripts in test/ use real processes.
import exec { Script }
import tasks
import server/scenarios { CommandResult, HostProcess, run_command }
import ./model { Listed }

with scenarios

pub const six = "srv/a srv/b srv/c srv/d srv/e srv/f"
pub const twelve = "a b c d e f g h i j k l"

// Runs a test on a machine that has the folders srv/a to srv/f. The program `maintain` plays
// `scripts` in the order that it's started, and after those prints "ok".
pub fn with_fleet(scripts: [Script], scene: fn()) {
  scenarios.run(main, autostart: false, () => {
    make_folders(six)
    Exec.register("maintain", ok())
    for script in scripts { Exec.register_once("maintain", script) }
    scene()
  })
}

pub fn ok() -> Script { Script { steps: [:stdout("ok\n")] } }

// Returns a script for each word, which prints it.
pub fn printing(words: Str) -> List<Script> {
  words.words().map(word => Script { steps: [:stdout("{word}\n")] })
}

// Makes a folder for each word, with the file x in it.
pub fn make_folders(folders: Str) {
  for folder in folders.words() { scenarios.write_file("{folder}/x", "") }
}

// Makes the folders, and runs `maintain` in them.
pub fn run_in(folders: Str, options: Str) -> CommandResult {
  make_folders(folders)
  run_command("{options} {folders} -- maintain")
}

// Returns the folder of each command that has been started, in order.
pub fn started_folders() -> List<Text> {
  Exec.start_settings.filter_map(start => copy (try start.folder).display().trim_prefix("/here/"))
}

pub fn wait_for_first_launch(process: HostProcess) {
  while started_folders().is_empty() and process.exit_code() is none { _ = tasks.yield_now() }
}

pub fn refusal(message: Str) -> CommandResult {
  CommandResult { exit_code: 2, stderr: "fanfold: {message}\n" }
}

// Returns the size of each wave, from the progress that a run printed.
pub fn wave_sizes(progress: Str) -> List<Int> {
  progress.lines()
    .filter_map(line => (try (try line.cut_text(" starting ").1).words().first()).to_int())
}

pub fn exit_and_report(arguments: Str) -> (Int, Text) {
  result = run_command(arguments)
  (result.exit_code, result.stdout)
}

// Reads each heading of a report, and the targets that are listed below it.
pub fn lists_in(report: Str) -> List<Listed> {
  var lists = List<Listed>()
  for line in report.lines() {
    if line.starts_with("== ") { lists.push(Listed { heading: line, targets: [] }) }
    if line.starts_with("   svc-") {
      for word in line.words() { lists[lists.size - 1].targets.push(word) }
    }
  }

  lists
}
