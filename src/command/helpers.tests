// What the tests of the whole command share: ways to set up its disk, and to run it.
import file_details
import sim
import system { Disk, Fs }
import unix { FileControl, FileInfo }
import server/scenarios { CommandResult, main_host, run_command }
import ../fake_disk { rename }
import ../main { with_machine }

// Runs a scene on a machine with these empty files and their folders, and these links, each a path
// from the folder m and its target.
pub fn with_disk(files: [Str], links: [(Str, Str)], scene: fn()) {
  with_machine(() => {
    for path in files { scenarios.write_file(path, "") }
    main_host().edit_disk(disk => {
      with Fs, Disk, FileInfo, FileControl = edit disk {
        for (path, target) in links {
          file_details.make_symlink(system.any_path(target), system.any_path("m/{path}"))
        }
      }
    })

    scene()
  })
}

// Nothing at or below these paths can be read.
pub fn deny(paths: List<Text>) {
  main_host().edit_disk(disk => { disk.denied = paths })
}

// Visitors can still pass through the folder.
pub fn forbid_listing(path: Str) {
  main_host().edit_disk(disk => {
    with Fs, Disk, FileInfo, FileControl = edit disk {
      file_details.chmod(system.any_path(path), 0o111)
    }
  })
}

pub const base_warning = "linktraps: warning: no request passes through a folder link, so the counts didn't affect the choice: check --base\n"

// Returns the lines of a report that name an exclusion or say where it's stored.
pub fn exclusions(arguments: Str, input: Str = "") -> List<Text> {
  ended = run_command(arguments, input: input)
  expect ended.exit_code == 1 and ended.stderr == ""
  ended.stdout.lines()
    .filter(line => line.starts_with("  Exclude ") or line.starts_with("    Stored at "))
    .map(line => "{line.trim()}")
}

pub fn expect_rules(paths: [Str], arguments: Str, input: Str = "") {
  ended = run_command("{arguments} --robots", input: input)
  expect ended.exit_code == 1 and ended.stderr == ""
  lines = ended.stdout.lines().map(line => "{line}")
  expect lines[0] == "User-agent: *"
  expect lines[1..].sorted() == paths.map(path => "Disallow: {path}").sorted()
}

pub const max_file_operations = 80  // more than a survey of a small mirror takes

// Runs the command, and renames something just before one of its file operations. The test is run
// once for each of them.
pub fn run_during_rename(
  arguments: Str,
  from: Str,
  to: Str,
  max_operations: Int = max_file_operations,
) -> CommandResult {
  operation = each(1..=max_operations)
  (during, renamed) = sim.pause_at_file_operation(
    operation,
    1m,
    () => run_command(arguments),
    _ => main_host().edit_disk(disk => {
      with Fs, Disk, FileInfo, FileControl = edit disk { rename(from, to) }
    }),
  )

  // The last run ends before its pause, so each operation has had its turn.
  if operation == max_operations { expect renamed is none }
  during
}

pub fn expect_answer_from_before_or_after(
  arguments: Str,
  from: Str,
  to: Str,
  max_operations: Int = max_file_operations,
) {
  before = run_command(arguments)
  during = run_during_rename(arguments, from, to, max_operations)
  expect during == before or during == run_command(arguments)
}
