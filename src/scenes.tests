// Helpers for the tests that run the real main on a simulated machine.
import file_details
import io
import sim
import system
import server/scenarios { CommandResult, main_host, run_command }
import ./main

pub fn with_files(files: [(Str, [u8])], scene: fn()) {
  scenarios.run(main.main, autostart: false, files: files, scene)
}

pub fn on_disk(f: fn()) { main_host().run_function(f) }

pub const caution = "But don't format the card's disk: it holds copies too."

// Runs the command, and expects this exit code, exactly these lines and no error.
pub fn expect_output(arguments: Str, exit_code: u8, lines: [Str]) {
  expect run_command(arguments) == CommandResult { exit_code, stdout: "{lines.join("\n")}\n" }
}

pub fn refused(message: Str) -> CommandResult {
  CommandResult { exit_code: 2, stderr: "safe-to-wipe: {message}\n" }
}

// Makes `name` lead to another folder, as a mount does. Nothing in either folder changes.
pub fn attach(name: Str, folder: Str) {
  on_disk(() => {
    io.remove("./{name}", durable: false)
    file_details.make_symlink(system.any_path("disks/{folder}"), "./{name}")
  })
}

// Runs the command, and calls `interfere` just before its file operation with this number, which
// counts from 1. The second result is none if the command ended sooner.
pub fn run_interrupted<T>(
  arguments: Str,
  operation: Int,
  interfere: concurrent fn() -> T,
) -> (CommandResult, T?) {
  sim.pause_at_file_operation(operation, 1m, () => run_command(arguments), _ => interfere())
}

// Runs the command afresh for each of its file operations, with `interfere` just before that one,
// and returns what `observe` makes of each run. Left alone, the check has to be safe.
pub fn at_each_operation<T, R: Owned>(
  arguments: Str,
  reset: fn(),
  interfere: concurrent fn() -> T,
  observe: fn(CommandResult, T) -> R,
) -> List<R> {
  var observed = List<R>()
  loop {
    reset()
    (outcome, interfered) = run_interrupted(arguments, observed.size + 1, interfere)
    done = interfered else {
      expect outcome.exit_code == 0
      return observed
    }

    observed.push(observe(outcome, done))
  }
}
