// Runs main with --ignore and --ignore-from.
import file_details
import server/scenarios { run_command }
import ./scenes { caution, expect_output, on_disk, refused, with_files }

// What's ignored

test "a pattern matches the end of a path, or all of it, or only a folder" with scenarios {
  files: List<(Str, [u8])> = [
    ("card/MISC/x", "1"),
    ("card/d/MISC/x", "22"),
    ("card/tmp", "333"),
    ("card/d/tmp/x", "4444"),
    ("card/d/a/.log", "55555"),
    ("card/a/b/c.log", "666666"),
    ("card/da/e.log", "7777777"),
    ("card/?.db", "88888888"),
    ("card/x.db", "999999999"),
    ("archive/y", "999999999"),
  ]

  with_files(files, () => {
    expect_output(
      "--ignore /MISC --ignore tmp/ --ignore a/*.log --ignore card --ignore ?.db card archive",
      1,
      [
        `held         "card/x.db" at "archive/y"`,
        `ignored      "card/?.db" by "?.db"`,
        `ignored      "card/MISC/x" by "/MISC"`,
        `ignored      "card/d/a/.log" by "a/*.log"`,
        `ignored      "card/d/tmp/x" by "tmp/"`,
        `absent       "card/a/b/c.log"`,
        `absent       "card/d/MISC/x"`,
        `absent       "card/da/e.log"`,
        `absent       "card/tmp"`,
        "Read 9 B from 1 of the archive's 1 file.",
        "UNSAFE to wipe: 1 file held, 4 ignored, 4 problems.",
      ],
    )
  })
}

test "a careless pattern ignores no shot" with scenarios {
  packet = ".".repeat(191)
  files: List<(Str, [u8])> = [
    ("card/DCIM/lost.arw", "II*\0 lost"),
    ("card/PRIVATE/AVCHD/00000.MTS", "\0\0\0\0G{packet}G..."),
    ("card/PRIVATE/AVCHD/INDEX.BDM", "\0\0\0\0G{packet}"),
    ("card/PRIVATE/CLIP/C0001.MP4", "\0\0\0\u{0018}ftypXAVC clip 1"),
    ("card/PRIVATE/CLIP/C0001.XML", "<a ftyp/>"),
    ("card/PRIVATE/FILE0001.CHK", "FUJIFILMCCD-RAW"),
    ("card/PRIVATE/memo", "RIFF"),
    ("archive/other", "x"),
  ]

  with_files(files, () => {
    expect_output("--quick --ignore PRIVATE --ignore C0001.* card archive", 1, [
      `ignored      "card/PRIVATE/AVCHD/INDEX.BDM" by "PRIVATE"`,
      `ignored      "card/PRIVATE/CLIP/C0001.XML" by "PRIVATE"`,
      `absent       "card/DCIM/lost.arw"`,
      `absent       "card/PRIVATE/AVCHD/00000.MTS": a shot, so not ignored`,
      `absent       "card/PRIVATE/CLIP/C0001.MP4": a shot, so not ignored`,
      `absent       "card/PRIVATE/FILE0001.CHK": a shot, so not ignored`,
      `absent       "card/PRIVATE/memo": a shot, so not ignored`,
      "Read 0 B from 0 of the archive's 1 file.",
      "UNSAFE to wipe: 0 files held, 2 ignored, 5 problems.",
    ])
  })
}

test "a covered shot is held as usual, and then nothing is counted as ignored" with scenarios {
  files: List<(Str, [u8])> = [
    ("card/DCIM/a.NEF", "MM\0* a raw photo"),
    ("archive/b.nef", "MM\0* a raw photo"),
  ]

  with_files(files, () => {
    expect_output("--ignore * --ignore *.LRV card archive", 0, [
      `held         "card/DCIM/a.NEF" at "archive/b.nef"`,
      "Read 16 B from 1 of the archive's 1 file.",
      "SAFE to wipe: 1 file held. {caution}",
    ])
  })
}

test "no pattern excuses what can't be read, or isn't a file" with scenarios {
  with_files(
    [("card/a", "one"), ("card/d/b", "one"), ("card/log", ""), ("archive/x", "one")],
    () => {
      on_disk(() => {
        file_details.chmod("card/a", 0)
        file_details.chmod("card/d", 0)
        file_details.make_pipe("card/pipe", 0o600)
        file_details.make_symlink("../archive/x", "card/link")
      })

      expect_output("--ignore * card archive", 1, [
        `ignored      "card/log" by "*"`,
        `unreadable   "card/a": access is denied`,
        `unreadable   "card/d": access is denied`,
        `not a file   "card/link"`,
        `not a file   "card/pipe"`,
        "Read 0 B from 0 of the archive's 1 file.",
        "UNSAFE to wipe: 0 files held, 1 ignored, 4 problems.",
      ])
    },
  )
}

test "an ignored file inside the archive isn't a copy" with scenarios {
  files: List<(Str, [u8])> = [
    ("archive/card/notes.txt", "f/8 is sharpest"),
    ("archive/card/.Trash-1000/notes.txt", "f/8 is sharpest"),
    ("archive/long", "something that's longer"),
  ]

  with_files(files, () => {
    expect_output("--ignore .Trash* archive/card archive", 1, [
      `ignored      "archive/card/.Trash-1000/notes.txt" by ".Trash*"`,
      `absent       "archive/card/notes.txt"`,
      "Read 0 B from 0 of the archive's 1 file.",
      "UNSAFE to wipe: 0 files held, 1 ignored, 1 problem.",
    ])
  })
}

test "a card whose files are all ignored gets no verdict" with scenarios {
  files: List<(Str, [u8])> = [
    ("card/.DS_Store", "view"),
    ("card/MISC/AUTPRINT.MRK", ""),
    ("archive/x", "view"),
  ]

  with_files(files, () => {
    expect run_command("--ignore * card archive")
      == refused(`every file on the card is ignored, so nothing was checked`)
  })
}

// How patterns are given

test "a pattern may begin with a dash, and is quoted like a path" with scenarios {
  with_files([("card/a", "one"), (`card/-\b`, "notes"), ("archive/x", "one")], () => {
    expect_output(`--ignore '-\B' card archive`, 0, [
      `held         "card/a" at "archive/x"`,
      `ignored      "card/-\\b" by "-\\B"`,
      "Read 3 B from 1 of the archive's 1 file.",
      "SAFE to wipe: 1 file held, 1 ignored. {caution}",
    ])
  })
}

test "housekeeping files are ignored by the patterns in a file" with scenarios {
  files: List<(Str, [u8])> = [
    ("junk.txt", "# Sony\r\n/AVF_INFO/\r\n\r\nprivate\n# desktops\n._*\nSystem Volume Information"),
    ("card/AVF_INFO/AVIN0001.BNP", "index"),
    ("card/DCIM/100MSDCF/DSC00001.ARW", "II*\0 a raw photo"),
    ("card/DCIM/100MSDCF/._DSC00001.ARW", "finder"),
    ("card/PRIVATE/M4ROOT/CLIP/C0001.MP4", "\0\0\0\u{0018}ftypXAVC clip 1"),
    ("card/PRIVATE/M4ROOT/STATUS.BIN", "status!"),
    ("card/PRIVATE/SONY/SONYCARD.IND", ""),
    ("card/System Volume Information/IndexerVolumeGuid", "guid"),
    ("archive/lens/f2.arw", "II*\0 a raw photo"),
    ("archive/pan.mp4", "\0\0\0\u{0018}ftypXAVC clip 1"),
    ("archive/STATUS.BIN", "status!"),
  ]

  with_files(files, () => {
    expect_output("--ignore-from junk.txt card archive", 0, [
      `held         "card/DCIM/100MSDCF/DSC00001.ARW" at "archive/lens/f2.arw"`,
      `held         "card/PRIVATE/M4ROOT/CLIP/C0001.MP4" at "archive/pan.mp4"`,
      `ignored      "card/AVF_INFO/AVIN0001.BNP" by "/AVF_INFO/"`,
      `ignored      "card/DCIM/100MSDCF/._DSC00001.ARW" by "._*"`,
      `ignored      "card/PRIVATE/M4ROOT/STATUS.BIN" by "private"`,
      `ignored      "card/PRIVATE/SONY/SONYCARD.IND" by "private"`,
      `ignored      "card/System Volume Information/IndexerVolumeGuid" by "System Volume Information"`,
      "Read 35 B from 2 of the archive's 3 files.",
      "SAFE to wipe: 2 files held, 5 ignored. {caution}",
    ])
  })
}

test "the first pattern that ignores a file is shown, with each --ignore first" with scenarios {
  files: List<(Str, [u8])> = [
    ("junk.txt", "*.txt\n*.lrv\nGL01.LRV\n"),
    ("card/DCIM/GL01.LRV", "\0\0\0\u{0018}ftypproxy"),
    ("card/DCIM/version.txt", "v1"),
    ("card/DCIM/GX01.MP4", "\0\0\0\u{0018}ftypthe whole clip"),
    ("card/old.LRV/GX02.MP4", "\0\0\0\u{0018}ftyp2"),
    ("card/old.LRV/log", "log"),
    ("archive/part.mp4", "\0\0\0\u{0018}ftypthe wh"),
  ]

  with_files(files, () => {
    expect_output("--ignore-from junk.txt --ignore DCIM card archive", 1, [
      `ignored      "card/DCIM/GL01.LRV" by "*.lrv"`,
      `ignored      "card/DCIM/version.txt" by "DCIM"`,
      `ignored      "card/old.LRV/log" by "*.lrv"`,
      `cut short    "card/DCIM/GX01.MP4" at "archive/part.mp4": 14 of 22 bytes`,
      `absent       "card/old.LRV/GX02.MP4": a shot, so not ignored`,
      "Read 14 B from 1 of the archive's 1 file.",
      "UNSAFE to wipe: 0 files held, 3 ignored, 2 problems.",
    ])
  })
}

test "files of patterns are taken in order, and may be empty" with scenarios {
  files: List<(Str, [u8])> = [
    ("card/a", "one"),
    ("card/b.log", "notes"),
    ("archive/x", "one"),
    ("z", "B.*"),
    ("y", "*.log"),
    ("empty", ""),
  ]

  with_files(files, () => {
    expect_output("--ignore-from empty --ignore-from z --ignore-from y card archive", 0, [
      `held         "card/a" at "archive/x"`,
      `ignored      "card/b.log" by "B.*"`,
      "Read 3 B from 1 of the archive's 1 file.",
      "SAFE to wipe: 1 file held, 1 ignored. {caution}",
    ])
  })
}

test "a bad pattern is refused by name" with scenarios {
  with_files([("card/a", "one"), ("archive/x", "one")], () => {
    expect run_command("--ignore a --ignore=../b card archive")
      == refused("can't use the pattern ../b: one of its names is empty, . or ..")
    expect run_command("--ignore= card archive")
      == refused(`can't use the pattern "": one of its names is empty, . or ..`)
  })
}

test "a bad pattern in a file is refused" with scenarios {
  files: List<(Str, [u8])> = [
    ("junk.txt", "MISC\n!MISC/keep.txt\n"),
    ("card/a.jpg", "photo"),
    ("archive/a.jpg", "photo"),
  ]

  with_files(files, () => {
    expect run_command("--ignore-from junk.txt card archive")
      == refused(`can't use the pattern "!MISC/keep.txt": it begins with !`)
  })
}

test "a file of patterns that can't be read is refused by name" with scenarios {
  with_files([("card/a", "one"), ("archive/x", "one"), ("closed", "log")], () => {
    on_disk(() => file_details.chmod("closed", 0))
    (file, reason) = each(
      ("nowhere", "no such file or folder"),
      ("closed", "access is denied"),
      ("archive", "it's a folder"),
    )

    expect run_command("--ignore-from {file} card archive") == refused("\"{file}\": {reason}")
  })
}
