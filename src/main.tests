// These tests run the real main on a simulated machine. Those of --ignore, of --save and of changes
// during the check are in main_ignoring.tests, main_saving.tests and main_changes.tests.
import file_details
import system
import server/scenarios {
  CommandResult, main_host, remove_file, run_command, start_command, write_file,
}
import ./scenes { caution, expect_output, on_disk, refused, with_files }

// Whole copies

test "renamed and scattered copies are safe, until one is missing" with scenarios {
  files: List<(Str, [u8])> = [
    ("card/DCIM/a", "one"),
    ("card/.b", "three"),
    ("archive/x/y/z", "one"),
    ("archive/a", "three"),
    ("archive/other", "something else"),
  ]

  with_files(files, () => {
    main_host().edit_disk(disk => disk.mount("card"))
    expect run_command("card archive/") == CommandResult {
      stdout: """
        held         "card/.b" at "archive/a"
        held         "card/DCIM/a" at "archive/x/y/z"
        Read 8 B from 2 of the archive's 3 files.
        SAFE to wipe: 2 files held.

        """,
    }

    write_file("archive/a", "thrEe")
    expect run_command("card archive") == CommandResult {
      exit_code: 1,
      stdout: """
        held         "card/DCIM/a" at "archive/x/y/z"
        absent       "card/.b"
        Read 11 B from 2 of the archive's 3 files.
        UNSAFE to wipe: 1 file held, 1 problem.

        """,
    }
  })
}

test "copies at any depth of the archive are safe" with scenarios {
  files: List<(Str, [u8])> = [
    ("card/DCIM/100/a.jpg", "photo a\n"),
    ("card/DCIM/100/b.jpg", "photo b, longer\n"),
    ("archive/2027/01/08/beach.jpg", "photo a\n"),
    ("archive/top.jpg", "photo b, longer\n"),
  ]

  with_files(files, () => {
    expect_output("card archive", 0, [
      `held         "card/DCIM/100/a.jpg" at "archive/2027/01/08/beach.jpg"`,
      `held         "card/DCIM/100/b.jpg" at "archive/top.jpg"`,
      "Read 24 B from 2 of the archive's 2 files.",
      "SAFE to wipe: 2 files held. {caution}",
    ])
  })
}

test "identical files share one copy, which is read for each" with scenarios {
  files: List<(Str, [u8])> = [
    ("card/a.jpg", "photo-a\n"),
    ("card/again/a.jpg", "photo-a\n"),
    ("archive/x.jpg", "photo-a\n"),
  ]

  with_files(files, () => {
    expect_output("card archive", 0, [
      `held         "card/a.jpg" at "archive/x.jpg"`,
      `held         "card/again/a.jpg" at "archive/x.jpg"`,
      "Read 16 B from 1 of the archive's 1 file.",
      "SAFE to wipe: 2 files held. {caution}",
    ])
  })
}

test "a copy on the card's own file system counts, with a caution" with scenarios {
  with_files([("card/a", "one"), ("archive/x", "one")], () => {
    outcome = run_command("card archive")
    expect outcome.exit_code == 0
    expect outcome.stdout.lines().last()
      == "SAFE to wipe: 1 file held. But don't format the card's disk: it holds copies too."
  })
}

test "an empty file needs a copy too, and an empty folder doesn't" with scenarios {
  with_files([("card/a", ""), ("archive/x", "x")], () => {
    on_disk(() => io.make_folders("card/DCIM"))
    expect_output("card archive", 1, [
      `absent       "card/a"`,
      "Read 0 B from 0 of the archive's 1 file.",
      "UNSAFE to wipe: 0 files held, 1 problem.",
    ])

    write_file("archive/y", "")
    expect_output("card archive", 0, [
      `held         "card/a" at "archive/y"`,
      "Read 0 B from 1 of the archive's 2 files.",
      "SAFE to wipe: 1 file held. {caution}",
    ])
  })
}

test "a card whose only file is empty gets a verdict" with scenarios {
  with_files([("card/DCIM/100/.keep", ""), ("archive/x.jpg", "photo a\n")], () => {
    expect_output("card archive", 1, [
      `absent       "card/DCIM/100/.keep"`,
      "Read 0 B from 0 of the archive's 1 file.",
      "UNSAFE to wipe: 0 files held, 1 problem.",
    ])

    remove_file("archive/x.jpg")
    write_file("archive/empty", "")
    expect_output("card archive", 0, [
      `held         "card/DCIM/100/.keep" at "archive/empty"`,
      "Read 0 B from 1 of the archive's 1 file.",
      "SAFE to wipe: 1 file held. {caution}",
    ])
  })
}

test "separate files whose names differ in case are each held" with scenarios {
  files: List<(Str, [u8])> = [
    ("card/a.jpg", "photo a\n"),
    ("card/A.JPG", "photo A, longer\n"),
    ("archive/x", "photo a\n"),
    ("archive/y", "photo A, longer\n"),
  ]

  with_files(files, () => {
    expect_output("card archive", 0, [
      `held         "card/A.JPG" at "archive/y"`,
      `held         "card/a.jpg" at "archive/x"`,
      "Read 24 B from 2 of the archive's 2 files.",
      "SAFE to wipe: 2 files held. {caution}",
    ])
  })
}

test "separate folders whose names differ in case are each checked" with scenarios {
  files: List<(Str, [u8])> = [
    ("card/DCIM/a.jpg", "photo a\n"),
    ("card/dcim/a.jpg", "photo b\n"),
    ("archive/x", "photo a\n"),
  ]

  with_files(files, () => {
    expect_output("card archive", 1, [
      `held         "card/DCIM/a.jpg" at "archive/x"`,
      `absent       "card/dcim/a.jpg"`,
      "Read 16 B from 1 of the archive's 1 file.",
      "UNSAFE to wipe: 1 file held, 1 problem.",
    ])
  })
}

test "a lookalike with the same name, size and time is no copy if one unsampled byte differs"
    with scenarios {
  (size, at, amount) = each((12_289, 10_000, "20.5 kB"), (200_000, 50_000, "77.1 kB"))
  original = List.filled(size, u8('x'))
  var lookalike = copy original
  lookalike[at] = 'y'
  with_files([("card/a.raw", original), ("archive/a.raw", lookalike)], () => {
    then = system.FileTime.from_seconds(1000)
    on_disk(
      () => for top in ["card", "archive"] { file_details.set_times("./{top}/a.raw", then, then) }
    )
    expect_output("card archive", 1, [
      `absent       "card/a.raw"`,
      "Read {amount} from 1 of the archive's 1 file.",
      "UNSAFE to wipe: 0 files held, 1 problem.",
    ])
  })
}

test "a copy that can't be flushed isn't saved, and no other is tried" with scenarios {
  with_files([("card/a.jpg", "one"), ("archive/w.jpg", "one"), ("archive/x.jpg", "one")], () => {
    expect_output("card archive", 0, [
      `held         "card/a.jpg" at "archive/w.jpg"`,
      "Read 3 B from 1 of the archive's 2 files.",
      "SAFE to wipe: 1 file held. {caution}",
    ])

    main_host().edit_disk(disk => { disk.failing_syncs = 1 })
    expect_output("card archive", 1, [
      `not saved    "card/a.jpg" at "archive/w.jpg": the system reported an error`,
      "Read 3 B from 1 of the archive's 2 files.",
      "UNSAFE to wipe: 0 files held, 1 problem.",
    ])
  })
}

// Copies that are cut short

test "a copy that's cut short is found under any name, unless the check is quick" with scenarios {
  files: List<(Str, [u8])> = [
    ("card/a", "header-one"),
    ("card/b", "header-two"),
    ("card/c", "other"),
    ("card/d", "last"),
    ("archive/x", "header-o"),
    ("archive/y", "head"),
    ("archive/z", "othe!"),
    ("archive/old/d", ""),
  ]

  with_files(files, () => {
    expect_output("card archive", 1, [
      `cut short    "card/a" at "archive/x": 8 of 10 bytes`,
      `cut short    "card/b" at "archive/y": 4 of 10 bytes`,
      `absent       "card/c"`,
      `cut short    "card/d" at "archive/old/d": 0 of 4 bytes`,
      "Read 38 B from 4 of the archive's 4 files.",
      "UNSAFE to wipe: 0 files held, 4 problems.",
    ])

    expect_output("--quick card archive", 1, [
      `absent       "card/a"`,
      `absent       "card/b"`,
      `absent       "card/c"`,
      `absent       "card/d"`,
      "Read 9 B from 2 of the archive's 4 files.",
      "UNSAFE to wipe: 0 files held, 4 problems.",
    ])
  })
}

test "the longest start of a file is shown, and an empty one only if it has its name"
    with scenarios {
  files: List<(Str, [u8])> = [
    ("card/clip.mp4", "0123456789"),
    ("card/d.jpg", "last"),
    ("card/e.jpg", "none!"),
    ("archive/long", "01234567"),
    ("archive/short", "01"),
    ("archive/old/d.jpg", ""),
  ]

  with_files(files, () => {
    expect_output("card archive", 1, [
      `cut short    "card/clip.mp4" at "archive/long": 8 of 10 bytes`,
      `cut short    "card/d.jpg" at "archive/old/d.jpg": 0 of 4 bytes`,
      `absent       "card/e.jpg"`,
      "Read 10 B from 3 of the archive's 3 files.",
      "UNSAFE to wipe: 0 files held, 3 problems.",
    ])
  })
}

test "a quick check lists the copy that it has, and the file that has none" with scenarios {
  files: List<(Str, [u8])> = [
    ("card/a.jpg", "photo a\n"),
    ("card/b.jpg", "photo b, longer\n"),
    ("archive/new/x.jpg", "photo a\n"),
  ]

  with_files(files, () => {
    expect_output("--quick card archive", 1, [
      `held         "card/a.jpg" at "archive/new/x.jpg"`,
      `absent       "card/b.jpg"`,
      "Read 8 B from 1 of the archive's 1 file.",
      "UNSAFE to wipe: 1 file held, 1 problem.",
    ])
  })
}

// Links back to the card

test "a link back to the card isn't a copy" with scenarios {
  with_files([("card/d/e/a", "one"), ("archive/other", "two")], () => {
    (target, reached_as) = each(
      ("card/d/e/a", "x"),
      ("card/d/e", "x/a"),
      ("card/d", "x/e/a"),
      ("card", "x/d/e/a"),
      ("alias/d/e/a", "x"),
    )

    on_disk(() => {
      file_details.make_symlink("card", "alias")
      file_details.make_symlink(system.any_path("../{target}"), "archive/x")
    })

    expect_output("card archive", 1, [
      "link only    \"card/d/e/a\" at \"archive/{reached_as}\"",
      "Read 3 B from 1 of the archive's 1 file.",
      "UNSAFE to wipe: 0 files held, 1 problem.",
    ])

    write_file("archive/real", "one")
    expect_output("card archive", 0, [
      `held         "card/d/e/a" at "archive/real"`,
      "Read 6 B from 2 of the archive's 2 files.",
      "SAFE to wipe: 1 file held. {caution}",
    ])
  })
}

test "a hard link holds neither its own file nor an identical one" with scenarios {
  with_files([("card/a", "one"), ("card/b", "one"), ("archive/other", "two")], () => {
    on_disk(() => file_details.make_hard_link("card/a", "archive/x"))
    expect_output("card archive", 1, [
      `link only    "card/a" at "archive/x"`,
      `absent       "card/b"`,
      "Read 3 B from 1 of the archive's 1 file.",
      "UNSAFE to wipe: 0 files held, 2 problems.",
    ])
  })
}

test "a link that dangles, loops or leaves the archive holds nothing" with scenarios {
  with_files([("card/a", "one"), ("elsewhere/a", "one"), ("archive/other", "two")], () => {
    target = each("nowhere", "x", "..", "../elsewhere", "../elsewhere/a")
    on_disk(() => file_details.make_symlink(system.any_path(target), "archive/x"))
    expect_output("card archive", 1, [
      `absent       "card/a"`,
      "Read 3 B from 1 of the archive's 1 file.",
      "UNSAFE to wipe: 0 files held, 1 problem.",
    ])
  })
}

test "a card that's inside the archive doesn't hold itself" with scenarios {
  with_files([("card/a", "one"), ("card/b", "one")], () => {
    expect_output("card .", 1, [
      `absent       "card/a"`,
      `absent       "card/b"`,
      "Read 0 B from 0 of the archive's 0 files.",
      "UNSAFE to wipe: 0 files held, 2 problems.",
    ])
  })
}

// Trash folders

test "a deleted copy doesn't count, and each trash folder is listed" with scenarios {
  files: List<(Str, [u8])> = [
    ("card/a.jpg", "photo-a\n"),
    ("card/b.jpg", "photo b, longer\n"),
    ("card/c.jpg", "photo c, longer still\n"),
    ("archive/.Trash-1000/files/a.jpg", "photo-a\n"),
    ("archive/2027/#Recycle/.Trashes/b.jpg", "photo b"),
    ("archive/$Recycle.Bin/S-1/$R1.jpg", "photo c, longer still\n"),
    ("archive/@Recycle/c.jpg", "photo c, longer still\n"),
  ]

  with_files(files, () => {
    expect_output("card archive", 1, [
      `absent       "card/a.jpg"`,
      `absent       "card/b.jpg"`,
      `absent       "card/c.jpg"`,
      `not searched "archive/$Recycle.Bin": it's a trash folder`,
      `not searched "archive/.Trash-1000": it's a trash folder`,
      `not searched "archive/2027/#Recycle": it's a trash folder`,
      `not searched "archive/@Recycle": it's a trash folder`,
      "Read 0 B from 0 of the archive's 0 files.",
      "UNSAFE to wipe: 0 files held, 3 problems.",
    ])
  })
}

test "a trash folder doesn't prevent safe, and a file or a near miss isn't one" with scenarios {
  files: List<(Str, [u8])> = [
    ("card/a.jpg", "photo-a\n"),
    ("card/.Trashes/b.jpg", "photo b, longer\n"),
    ("card/c.jpg", "photo c, longer still\n"),
    ("archive/.trashes/501/a.jpg", "photo-a\n"),
    ("archive/Trash/beach.jpg", "photo-a\n"),
    ("archive/.Trash", "photo b, longer\n"),
    ("archive/#recycled/y.jpg", "photo c, longer still\n"),
  ]

  with_files(files, () => {
    expect_output("card archive", 0, [
      `held         "card/.Trashes/b.jpg" at "archive/.Trash"`,
      `held         "card/a.jpg" at "archive/Trash/beach.jpg"`,
      `held         "card/c.jpg" at "archive/#recycled/y.jpg"`,
      `not searched "archive/.trashes": it's a trash folder`,
      "Read 46 B from 3 of the archive's 3 files.",
      "SAFE to wipe: 3 files held. {caution}",
    ])
  })
}

test "neither the archive itself nor the card is a trash folder" with scenarios {
  with_files([("card/a.jpg", "photo-a\n"), ("disk/.Trash-1000/files/x.jpg", "photo-a\n")], () => {
    expect_output("card disk/.Trash-1000", 0, [
      `held         "card/a.jpg" at "disk/.Trash-1000/files/x.jpg"`,
      "Read 8 B from 1 of the archive's 1 file.",
      "SAFE to wipe: 1 file held. {caution}",
    ])

    expect_output("disk/.Trash-1000 .", 0, [
      `held         "disk/.Trash-1000/files/x.jpg" at "./card/a.jpg"`,
      "Read 8 B from 1 of the archive's 1 file.",
      "SAFE to wipe: 1 file held. {caution}",
    ])
  })
}

test "a trash folder that can't be read gets its one line, ahead of any failure" with scenarios {
  with_files([("card/a", "one"), ("archive/x", "one")], () => {
    on_disk(() => for name in ["+", "@recycle"] { file_details.make_folder("archive/{name}", 0) })
    expect_output("card archive", 0, [
      `held         "card/a" at "archive/x"`,
      `not searched "archive/@recycle": it's a trash folder`,
      `not searched "archive/+": access is denied`,
      "Read 3 B from 1 of the archive's 1 file.",
      "SAFE to wipe: 1 file held. {caution}",
    ])
  })
}

// What can't be read

test "what can't be read or compared on the card prevents safe" with scenarios {
  with_files([("card/a", "one"), ("card/d/b", "one"), ("archive/x", "one")], () => {
    on_disk(() => {
      file_details.chmod("card/a", 0)
      file_details.chmod("card/d", 0)
      file_details.make_pipe("card/pipe", 0o600)
      file_details.make_symlink("../archive/x", "card/link")
    })

    expect_output("card archive", 1, [
      `unreadable   "card/a": access is denied`,
      `unreadable   "card/d": access is denied`,
      `not a file   "card/link"`,
      `not a file   "card/pipe"`,
      "Read 0 B from 0 of the archive's 1 file.",
      "UNSAFE to wipe: 0 files held, 4 problems.",
    ])
  })
}

test "what can't be read in the archive is listed, and doesn't prevent safe" with scenarios {
  files: List<(Str, [u8])> = [
    ("card/a", "one"),
    ("archive/a", "one"),
    ("archive/d/x", "one"),
    ("archive/y", "one"),
  ]
  with_files(files, () => {
    on_disk(() => for name in ["a", "d"] { file_details.chmod("archive/{name}", 0) })
    expect_output("card archive", 0, [
      `held         "card/a" at "archive/y"`,
      `not searched "archive/d": access is denied`,
      `not searched "archive/a": access is denied`,
      "Read 3 B from 1 of the archive's 2 files.",
      "SAFE to wipe: 1 file held. {caution}",
    ])
  })
}

test "anything but a readable folder is enough for a verdict" with scenarios {
  with_files([("archive/x", "one")], () => {
    (thing, row) = each(
      ("link", `not a file   "card/DCIM/x"`),
      ("pipe", `not a file   "card/DCIM/x"`),
      ("closed folder", `unreadable   "card/DCIM/x": access is denied`),
    )

    on_disk(() => {
      io.make_folders("card/DCIM")
      match thing {
        "link" => file_details.make_symlink("..", "card/DCIM/x")
        "pipe" => file_details.make_pipe("card/DCIM/x", 0o600)
        else => file_details.make_folder("card/DCIM/x", 0)
      }
    })

    expect_output("card archive", 1, [
      row,
      "Read 0 B from 0 of the archive's 1 file.",
      "UNSAFE to wipe: 0 files held, 1 problem.",
    ])
  })
}

// Cards that get no verdict

test "wrong folders get no verdict" with scenarios {
  with_files([("card/d/a", "one"), ("archive/x", "one")], () => {
    on_disk(() => io.make_folders("empty"))
    expect run_command("nowhere archive") == refused(`"nowhere": no such file or folder`)
    expect run_command("card nowhere") == refused(`"nowhere": no such file or folder`)
    expect run_command("card {each("card", "card/d", "archive/../card")}")
      == refused("the archive is the card folder, or is inside it")
    expect run_command("empty archive")
      == refused("there are no files in the card folder. Is the card mounted?")
    expect run_command("card").exit_code == 2
  })
}

test "a backup that's on the card gets no verdict" with scenarios {
  with_files([("card/a.jpg", "photo-a\n"), ("card/backup/a.jpg", "photo-a\n")], () => {
    expect run_command("card card/backup")
      == refused("the archive is the card folder, or is inside it")
  })
}

test "a card with nothing but folders gets no verdict" with scenarios {
  with_files([("archive/x", "one")], () => {
    on_disk(() => io.make_folders("card/DCIM/100"))
    expect run_command("card archive")
      == refused("there are no files in the card folder. Is the card mounted?")
  })
}

// Printing the report

test "a path is quoted, and a folder's last slash isn't doubled" with scenarios {
  files: List<(Str, [u8])> = [
    ("card/lens \"B\"\tf2.jpg", "photo-a\n"),
    ("archive/2027/x y.jpg", "photo-a\n"),
  ]

  with_files(files, () => {
    expect_output("card/ archive/", 0, [
      `held         "card/lens \"B\"\x09f2.jpg" at "archive/2027/x y.jpg"`,
      "Read 8 B from 1 of the archive's 1 file.",
      "SAFE to wipe: 1 file held. {caution}",
    ])
  })
}

test "a report that's lost isn't safe" with scenarios {
  with_files([("card/a", "one"), ("archive/x", "one")], () => {
    process = start_command("card archive")
    process.close_output()
    expect process.wait_for_exit(1m) == 2
  })
}
