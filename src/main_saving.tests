// Runs main with --save.
import file_details
import file_trees
import io
import system
import server/scenarios {
  CommandResult, main_host, read_file, run_command, start_command, write_file,
}
import ./listing
import ./scenes { at_each_operation, attach, caution, expect_output, on_disk, refused, with_files }

const one_copy: [(Str, [u8])] = [
  ("card/IMG_1.JPG", "photo one"),
  ("archive/beach.jpg", "photo one"),
]

const older_report = "UNSAFE to wipe: 0 files held, 1 problem.\n"

const saving_in_archive = "--save archive/report.txt card archive"

// Returns every file on the machine, with its contents.
fn all_files() -> Map<Text, List<u8>> { main_host().edit_disk(disk => disk.files) }

fn not_a_report(file: Str) -> CommandResult {
  refused("can't save the report to \"{file}\": it isn't empty or an earlier report")
}

fn reset_report_to(older: Str?) {
  on_disk(() => io.remove("archive/report.txt"))
  if older is some(text) { write_file("archive/report.txt", text) }
}

fn time_of_report() -> system.FileTime? {
  main_host().run_function(() => file_details.metadata("archive/report.txt", false)?.modified)
}

fn at_report() -> listing.Entry {
  main_host().run_function(() => listing.look_up(io.Folder.open_to_read("archive"), "report.txt"))
}

fn put_at_report(newcomer: Str) -> listing.Entry {
  on_disk(() => {
    path: Path = "archive/report.txt"
    if newcomer is "pipe" | "folder" | "link" { io.remove(path, durable: false) }
    match newcomer {
      "renamed shot" => io.rename("shot", path, durable: false)
      "written shot" => io.open_to_write(path, durable: false).write_at(0, "photo two")
      "pipe" => file_details.make_pipe(path, 0o600)
      "folder" => io.make_folders(path, durable: false)
      else => file_details.make_symlink("../shot", path)
    }
  })

  at_report()
}

// What's saved

test "a report that's saved in the archive is the one printed, and doesn't count itself"
    with scenarios {
  lines = [
    `held         "card/DCIM/IMG_1.JPG" at "archive/2027/beach.jpg"`,
    "Read 9 B from 1 of the archive's 1 file.",
    "SAFE to wipe: 1 file held. {caution}",
  ]

  wanted = "{lines.join("\n")}\n"
  files: List<(Str, [u8])> = [
    ("card/DCIM/IMG_1.JPG", "photo one"),
    ("archive/2027/beach.jpg", "photo one"),
    ("wanted/report.txt", wanted),
  ]

  with_files(files, () => {
    var expected = all_files()
    expected["archive/2027/report.txt"] = copy wanted.bytes
    for _ in 0..2 {
      expect_output("--save archive/2027/report.txt card archive", 0, lines)
      expect all_files() == expected
    }

    expect_output("wanted archive", 0, [
      `held         "wanted/report.txt" at "archive/2027/report.txt"`,
      "Read 186 B from 1 of the archive's 2 files.",
      "SAFE to wipe: 1 file held. {caution}",
    ])

    expect all_files() == expected
  })
}

test "an unsafe report replaces a longer one, and no verdict leaves it alone" with scenarios {
  lines = [
    `held         "card/IMG_1.JPG" at "archive/beach.jpg"`,
    `ignored      "card/Thumbs.db" by "Thumbs.db"`,
    `absent       "card/IMG_22.JPG"`,
    "Read 9 B from 1 of the archive's 1 file.",
    "UNSAFE to wipe: 1 file held, 1 ignored, 1 problem.",
  ]

  with_files(one_copy, () => {
    write_file("card/IMG_22.JPG", "photo twenty-two")
    write_file("card/Thumbs.db", "index")
    write_file("wanted/report.txt", "{lines.join("\n")}\n")
    saving = "--quick --ignore Thumbs.db --save log/last.txt card archive"

    longer = "an older and longer report\n".repeat(12)
    write_file("log/last.txt", longer)
    for arguments in [saving, "--ignore * --save log/last.txt card archive"] {
      expect run_command(arguments) == not_a_report("log/last.txt")
    }

    expect_output("wanted log", 1, [
      `absent       "wanted/report.txt"`,
      "Read 0 B from 0 of the archive's 1 file.",
      "UNSAFE to wipe: 0 files held, 1 problem.",
    ])

    write_file("log/last.txt", longer + older_report)
    expect_output(saving, 1, lines)

    before = all_files()
    expect run_command("--ignore * --save log/last.txt card archive")
      == refused("every file on the card is ignored, so nothing was checked")
    expect run_command("--save log/new.txt no-card archive")
      == refused(`"no-card": no such file or folder`)
    expect all_files() == before

    expect_output("wanted log", 0, [
      `held         "wanted/report.txt" at "log/last.txt"`,
      "Read 221 B from 1 of the archive's 1 file.",
      "SAFE to wipe: 1 file held. {caution}",
    ])
  })
}

test "a link is saved through, whether or not its file is there yet" with scenarios {
  with_files(one_copy, () => {
    if each(true, false) { write_file("archive/report.txt", older_report) }
    on_disk(() => file_details.make_symlink("archive/report.txt", "latest"))
    outcome = run_command("--save latest card archive")
    expect outcome.exit_code == 0 and read_file("archive/report.txt") == outcome.stdout
  })
}

// Where it may be saved

test "a file that can't be saved gets no verdict, and nothing changes" with scenarios {
  (file, why) = each(
    ("nowhere/report.txt", "no such file or folder"),
    ("records", "it's a folder"),
    ("records/read-only.txt", "access is denied"),
    ("card/report.txt", "it's on the card"),
    ("card/IMG_1.JPG", "it's on the card"),
    ("archive/beach.jpg", "it's the only copy of a file on the card"),
    ("link", "it's the only copy of a file on the card"),
  )

  contents = each(older_report, "")  // Anything else is refused wherever it is.
  with_files(one_copy, () => {
    for path in ["card/IMG_1.JPG", "archive/beach.jpg"] { write_file(path, contents) }
    for name in ["monday", "read-only"] { write_file("records/{name}.txt", contents) }
    on_disk(() => {
      file_details.chmod("records/read-only.txt", 0o444)
      file_details.make_symlink("archive/beach.jpg", "link")
    })

    before = all_files()
    expect run_command("--save {file} card archive")
      == refused("can't save the report to \"{file}\": {why}")
    expect all_files() == before
    on_disk(() => expect not io.exists("nowhere"))
  })
}

test "an only copy gets no verdict if it's the report's file, or is named as its temporary one"
    with scenarios {
  (contents, only_copy, why) = each(
    ("SAFE to wipe: 1 file held.\n", "report.txt", "it's the only copy of a file on the card"),
    (
      "photo-a\n",
      ".report.txt.0123456789abcdef.saving~",
      "its temporary file's name is taken by the only copy of a file on the card",
    ),
  )

  with_files([("card/a", contents), ("archive/{only_copy}", contents)], () => {
    before = all_files()
    expect run_command(saving_in_archive)
      == refused("can't save the report to \"archive/report.txt\": {why}")
    expect all_files() == before
  })
}

test "a copy beside the report is held, though its name looks unfinished" with scenarios {
  with_files([("card/a.jpg", "photo-a\n"), ("archive/.partial-tree-of-x", "photo-a\n")], () => {
    expect_output(saving_in_archive, 0, [
      `held         "card/a.jpg" at "archive/.partial-tree-of-x"`,
      "Read 8 B from 1 of the archive's 1 file.",
      "SAFE to wipe: 1 file held. {caution}",
    ])

    expect read_file("archive/.partial-tree-of-x") == "photo-a\n"
  })
}

test "what another file's save left is searched only if it has a card file's size" with scenarios {
  files: List<(Str, [u8])> = [
    ("card/a.jpg", "photo-a\n"),
    ("card/b.log", "notes\n"),
    ("archive/.monday.txt.0123456789abcdef.saving~", "photo-a\n"),
    ("archive/.friday.txt.0123456789abcdef.saving~", "half a report"),
    ("archive/.Trashes/a.jpg", "photo-a\n"),
  ]

  with_files(files, () => {
    expect_output("--ignore *.log {saving_in_archive}", 0, [
      `held         "card/a.jpg" at "archive/.monday.txt.0123456789abcdef.saving~"`,
      `ignored      "card/b.log" by "*.log"`,
      `not searched "archive/.Trashes": it's a trash folder`,
      "Read 8 B from 1 of the archive's 1 file.",
      "SAFE to wipe: 1 file held, 1 ignored. {caution}",
    ])
  })
}

test "a report's path that's led elsewhere during the check costs no file" with scenarios {
  target = each("card", "archive")
  with_files([], () => {
    is_intact = at_each_operation(
      "--save log/a card archive",
      () => for top in ["card", "archive", "log"] {
        write_file("disks/{top}/a", older_report)
        attach(top, top)
      },
      () => attach("log", target),
      (_, _) => read_file("disks/{target}/a") == older_report,
    )

    expect is_intact.size > 50 and not is_intact.has(false)
  })
}

// What it may replace

test "a shot's only copy isn't replaced, whatever keeps it from being compared" with scenarios {
  trouble = each("unreadable", "in use", "copy in use", "card unlisted", "second copy not saved")
  with_files([("card/d/a.jpg", "photo-a\n"), ("archive/x.jpg", "photo-a\n")], () => {
    var writers = List<io.File>()
    on_disk(() => match trouble {
      "unreadable" => file_details.chmod("card/d/a.jpg", 0)
      "in use" => writers.push(io.open_to_write("card/d/a.jpg"))
      "copy in use" => writers.push(io.open_to_write("archive/x.jpg"))
      "card unlisted" => file_details.chmod("card/d", 0)
      else => {
        io.save("archive/y.jpg", "photo-a\n")
        main_host().edit_disk(disk => { disk.failing_syncs = 1 })
      }
    })

    outcome = run_command("--save archive/x.jpg card archive")
    expect read_file("archive/x.jpg") == "photo-a\n"
    expect outcome == not_a_report("archive/x.jpg")
  })
}

test "a clip from an earlier card isn't replaced, and an empty file is" with scenarios {
  files: List<(Str, [u8])> = [
    ("card/a.jpg", "photo-a\n"),
    ("archive/x.jpg", "photo-a\n"),
    ("archive/old.avi", "RIFF an earlier clip"),
    ("earlier/clip.avi", "RIFF an earlier clip"),
    ("log/empty.txt", ""),
  ]

  with_files(files, () => {
    expect run_command("--save archive/old.avi card archive") == not_a_report("archive/old.avi")
    expect_output("--save log/empty.txt earlier archive", 0, [
      `held         "earlier/clip.avi" at "archive/old.avi"`,
      "Read 20 B from 1 of the archive's 2 files.",
      "SAFE to wipe: 1 file held. {caution}",
    ])
  })
}

test "a report is replaced without its last newline, and not with a note after it" with scenarios {
  lines = [
    `held         "card/a.jpg" at "archive/x.jpg"`,
    "Read 8 B from 1 of the archive's 1 file.",
    "SAFE to wipe: 1 file held. {caution}",
  ]

  unsafe_report = """
    absent       "card/z.jpg"
    Read 0 B from 0 of the archive's 0 files.
    UNSAFE to wipe: 0 files held, 1 problem.
    """

  with_files([("card/a.jpg", "photo-a\n"), ("archive/x.jpg", "photo-a\n")], () => {
    write_file("archive/report.txt", unsafe_report)
    write_file("log/notes.txt", "{lines.join("\n")}\nf/8 was sharpest\n")
    expect_output(saving_in_archive, 0, lines)

    before = all_files()
    expect run_command("--save log/notes.txt card archive") == not_a_report("log/notes.txt")
    expect all_files() == before
  })
}

// The long pieces put the start of a line at and around the edges of what's read at once.
type Scrap = safe | unsafe | almost | lower | newline | carriage_return | letter | long | longer
type Scraps = List<Scrap> where it.size <= 6

table text_of(scrap: Scrap) -> Text {
  :safe            => "SAFE to wipe: "
  :unsafe          => "UNSAFE to wipe: "
  :almost          => "UNSAFE to wipe:"
  :lower           => "safe to wipe: "
  :newline         => "\n"
  :carriage_return => "\r"
  :letter          => "x"
  :long            => "x".repeat(65_521)
  :longer          => "x".repeat(65_536)
}

test "a file that isn't empty is replaced just if its last line is a verdict" (
  head: Scraps,
  last_start: Scrap,
  tail: Scraps,
) with scenarios {
  contents = (head + [last_start] + tail).map(text_of).join("")
  last_line = contents.lines().last() else ""
  may_go = last_line.starts_with("SAFE to wipe: ") or last_line.starts_with("UNSAFE to wipe: ")
  with_files(one_copy, () => {
    write_file("archive/report.txt", contents)
    before = all_files()
    if not may_go {
      // Nothing is asked of the card first, so it needn't even be there.
      for card in ["card", "no-card"] {
        expect run_command("--save archive/report.txt {card} archive")
          == not_a_report("archive/report.txt")
      }

      expect all_files() == before
      return
    }

    outcome = run_command(saving_in_archive)
    expect outcome.exit_code == 0 and read_file("archive/report.txt") == outcome.stdout
  })
}

test "whatever else comes to be at the report's file is left alone" with scenarios {
  // The save's last look opens the file, or finds none. It then reads as much as there is to read.
  after_none_is_found = 4
  after_empty_file_is_opened = 6
  after_report_is_opened = 8
  (older, unseen): (Str?, Int) = each(
    (none, after_none_is_found),
    (some(""), after_empty_file_is_opened),
    (some(older_report), after_report_is_opened),
  )

  newcomer = each("renamed shot", "written shot", "pipe", "folder", "link")
  with_files(one_copy, () => {
    is_spared = at_each_operation(
      saving_in_archive,
      () => {
        reset_report_to(older)
        write_file("shot", "photo two")
      },
      () => put_at_report(newcomer),
      (outcome, arrived) => arrived == at_report()
        and outcome.exit_code == 2
        and outcome.stdout == ""
        and outcome.stderr.starts_with(
          `safe-to-wipe: can't save the report to "archive/report.txt"`
        ),
    )

    expect not is_spared[..is_spared.size - unseen].has(false)
  })
}

// A save that's interrupted

test "a report that can't be printed isn't kept" with scenarios {
  with_files(one_copy, () => {
    match each("none", "older", "the same") {
      "older" => write_file("archive/report.txt", older_report)
      "the same" => expect run_command(saving_in_archive).exit_code == 0
      else => {}
    }

    scenarios.wait(5s)
    before = (all_files(), time_of_report())
    process = start_command(saving_in_archive)
    process.close_output()
    expect process.wait_for_exit(1m) == 2
    expect (all_files(), time_of_report()) == before
  })
}

test "a full disk gets no verdict, and leaves the older report" with scenarios {
  with_files(one_copy, () => {
    write_file("archive/report.txt", older_report)
    before = all_files()
    main_host().edit_disk(disk => { disk.free_bytes = 20 })
    expect run_command(saving_in_archive)
      == refused(`can't save the report to "archive/report.txt": the disk is full`)
    expect all_files() == before
  })
}

test "whichever call to the disk fails, the file has what was printed or is as it was"
    with scenarios {
  older: Str? = each(some(older_report), none)
  with_files(one_copy, () => {
    var call = 0
    loop {
      reset_report_to(older)
      var expected = all_files()
      main_host().edit_disk(disk => { disk.failing_calls = [call] })
      outcome = run_command(saving_in_archive)
      if outcome.exit_code == 2 {
        expect outcome.stdout == ""
      } else {
        expected["archive/report.txt"] = copy outcome.stdout.bytes
      }

      // If the library can't look at its temporary file, it leaves that for the next save.
      var files = all_files()
      files.retain((path, _) => not file_trees.is_unfinished(path.trim_prefix("archive/")))
      expect files == expected
      if files != all_files() {
        expected["archive/report.txt"] = run_command(saving_in_archive).stdout.into_bytes()
        expect outcome.exit_code == 2 and all_files() == expected
      }

      if not main_host().edit_disk(disk => disk.failing_calls.is_empty()) { break }
      call += 1
    }

    expect call > 50
  })
}

test "a kill or a power cut leaves the older report or the whole new one" with scenarios {
  with_files(one_copy, () => {
    if each(true, false) { write_file("archive/report.txt", older_report) }

    // A failing disk may rightly give a third report, which says unsafe. The test above has those.
    scenarios.check_all_or_nothing(saving_in_archive, except: [:error])
  })
}

test "two checks that save to one file leave one's whole report" with scenarios {
  with_files(one_copy, () => {
    write_file("other/IMG_2.JPG", "photo two")
    scenarios.check_concurrent(saving_in_archive, "--save archive/report.txt other archive")
  })
}
