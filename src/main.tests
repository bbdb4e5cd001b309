// These tests run the real main on a simulated machine.
import file_details
import server/scenarios { CommandResult, main_host, run_command, start_command, write_file }

fn with_files(files: [(Str, [u8])], scene: fn()) {
  scenarios.run(main, autostart: false, files: files, scene)
}

fn on_disk(f: fn()) { main_host().run_function(f) }

// Expects this exit code and these lines, followed by the amount read and the matching verdict.
fn expect_report(exit_code: Int, rows: [Str], arguments: Str = "card archive") {
  outcome = run_command(arguments)
  lines = outcome.stdout.lines()
  expect lines[..lines.size - 2] == rows
  expect outcome.exit_code == exit_code and outcome.stderr == ""
  expect lines[lines.size - 1].starts_with(if exit_code == 0 { "SAFE" } else { "UNSAFE" })
}

test "renamed and scattered copies are safe, until one is missing" with scenarios {
  files: List<(Str, [u8])> = [
    ("card/DCIM/a", "one"),
    ("card/.b", "three"),
    ("archive/x/y/z", "one"),
    ("archive/a", "three"),
    ("archive/other", "something else"),
  ]

  with_files(files, () => {
    expect run_command("card archive/") == CommandResult {
      stdout: """
        held         "card/.b" at "archive/a"
        held         "card/DCIM/a" at "archive/x/y/z"
        Read 8 B from 2 of the archive's 3 files.
        SAFE to wipe: 2 files held.

        """,
    }

    write_file("archive/a", "thrEe")
    expect run_command("card archive") == CommandResult {
      exit_code: 1,
      stdout: """
        held         "card/DCIM/a" at "archive/x/y/z"
        absent       "card/.b"
        Read 8 B from 2 of the archive's 3 files.
        UNSAFE to wipe: 1 file held, 1 problem.

        """,
    }
  })
}

test "an empty file needs a copy too, and an empty folder doesn't" with scenarios {
  with_files([("card/a", ""), ("archive/x", "x")], () => {
    on_disk(() => io.make_folders("card/DCIM"))
    expect_report(1, [`absent       "card/a"`])
    write_file("archive/y", "")
    expect_report(0, [`held         "card/a" at "archive/y"`])
  })
}

test "a card that's inside the archive doesn't hold itself" with scenarios {
  with_files([("card/a", "one"), ("card/b", "one")], () => {
    expect_report(1, [`absent       "card/a"`, `absent       "card/b"`], "card .")
  })
}

test "what can't be read or compared on the card prevents safe" with scenarios {
  with_files([("card/a", "one"), ("card/d/b", "one"), ("archive/x", "one")], () => {
    on_disk(() => {
      file_details.chmod("card/a", 0)
      file_details.chmod("card/d", 0)
      file_details.make_pipe("card/pipe", 0o600)
      file_details.make_symlink("../archive/x", "card/link")
    })

    expect_report(1, [
      `unreadable   "card/a": access is denied`,
      `unreadable   "card/d": access is denied`,
      `not a file   "card/link"`,
      `not a file   "card/pipe"`,
    ])
  })
}

test "what can't be read in the archive is listed, and doesn't prevent safe" with scenarios {
  files: List<(Str, [u8])> = [
    ("card/a", "one"),
    ("archive/a", "one"),
    ("archive/d/x", "one"),
    ("archive/y", "one"),
  ]
  with_files(files, () => {
    on_disk(() => for name in ["a", "d"] { file_details.chmod("archive/{name}", 0) })
    expect_report(0, [
      `held         "card/a" at "archive/y"`,
      `not searched "archive/d": access is denied`,
      `not searched "archive/a": access is denied`,
    ])
  })
}

fn refused(message: Str) -> CommandResult {
  CommandResult { exit_code: 2, stderr: "safe-to-wipe: {message}\n" }
}

test "wrong folders get no verdict" with scenarios {
  with_files([("card/d/a", "one"), ("archive/x", "one")], () => {
    on_disk(() => io.make_folders("empty"))
    expect run_command("nowhere archive") == refused(`"nowhere": no such file or folder`)
    expect run_command("card nowhere") == refused(`"nowhere": no such file or folder`)
    expect run_command("card {each("card", "card/d", "archive/../card")}")
      == refused("the archive is the card folder, or is inside it")
    expect run_command("empty archive")
      == refused("there's nothing at all in the card folder. Is the card mounted?")
    expect run_command("card").exit_code == 2
  })
}

test "a report that's lost isn't safe" with scenarios {
  with_files([("card/a", "one"), ("archive/x", "one")], () => {
    process = start_command("card archive")
    process.close_output()
    expect process.wait_for_exit(1m) == 2
  })
}
