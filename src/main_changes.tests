// Runs main while files change, folders are swapped or the disk fails.
import file_details
import io
import system
import server/scenarios { main_host, remove_file, run_command, write_file }
import ./listing
import ./scenes { at_each_operation, attach, on_disk, run_interrupted, with_files }

// No check can see a change from before its first look at a file, or from after its last. So these
// tests leave out some file operations at either end, by counts that are named for a moment in the
// check. An `until_` counts the operations up to that moment, and an `after_` those that are left.

const two_copies: [(Str, [u8])] = [
  ("card/a", "one"),
  ("archive/x", "one"),
  ("card/d/b", "two"),
  ("archive/y", "two"),
]

// One file has a copy, and the one to ignore is one bit short of a shot.
const one_ignored: [(Str, [u8])] = [("card/a", "one"), ("archive/x", "one"), ("card/d/b", "HI")]

const ignoring_d = "--ignore d card archive"

const ignoring_index = "--ignore idx card archive"

// Starts again with just these files in the card and the archive. They're fresh, so a check that
// begins at once waits before it reads.
fn reset_to(files: [(Str, [u8])]) {
  on_disk(() => for top in ["card", "archive"] { io.remove_tree("./{top}") })
  for (path, contents) in files { write_file(path, contents) }
}

fn reset_and_settle(files: [(Str, [u8])]) {
  reset_to(files)
  scenarios.wait(5s)
}

// A shot that has a copy, an index that has none, and `others` more files in the archive.
fn reset_to_shot_and_index(others: Int) {
  reset_to([("card/a.jpg", "photo-a\n"), ("archive/x.jpg", "photo-a\n"), ("card/idx", "index\n")])
  for number in 0..others { write_file("archive/other/{number}", "") }
}

fn stamps_in(folder: Path) -> List<listing.Stamp> {
  listing.list(io.Folder.open_to_read(folder), :card).entries.map(entry => entry.stamp)
}

// Starts again with a card that's safe, and beside each side a tree that differs only in its bytes.
fn reset_to_lookalike_trees() {
  on_disk(() => io.remove_tree("disks"))
  main_host().edit_disk(
    disk => for top in ["card", "archive"] {
      disk.files["disks/{top}/d/a"] = copy "one".bytes
      disk.files["disks/other {top}/d/a"] = copy "ONE".bytes
    }
  )

  for top in ["card", "archive"] {
    on_disk(() => expect stamps_in("disks/{top}") == stamps_in("disks/other {top}"))
    attach(top, top)
  }

  scenarios.wait(5s)
}

type Meddling =
  | write_original
  | write_original_and_put_time_back
  | add_original
  | remove_original
  | rename_folder
  | write_copy
  | remove_copy
  | replace_copy_with_link

fn meddle(how: Meddling) {
  match how {
    :write_original => write_file("card/a", "ONE")
    :write_original_and_put_time_back => on_disk(() => {
      before = file_details.metadata("card/a", false) else panic("it's there")
      io.open_to_write("card/a", durable: false).write_at(0, "ONE")
      file_details.set_times("card/a", before.modified, before.accessed)
    })
    :add_original => write_file("card/d/new", "new")
    :remove_original => remove_file("card/a")
    :rename_folder => on_disk(() => io.rename("card/d", "card/e", durable: false))
    :write_copy => write_file("archive/x", "ONE")
    :remove_copy => remove_file("archive/x")
    :replace_copy_with_link => on_disk(() => {
      io.remove("archive/x", durable: false)
      file_details.make_symlink("../card/a", "archive/x")
    })
  }
}

// Does what a write through a mapping does on tmpfs: the bytes change, and the stamp doesn't.
fn write_unstamped(path: Str) {
  on_disk(() => {
    here = io.Folder.open_to_edit(".")
    before = listing.look_up(here, path)
    file = here.open_to_write(path, create: false, durable: false)
    main_host().edit_disk(disk => { disk.files[path][0] ^= 1 })
    file.close()
    expect listing.look_up(here, path) == before
  })
}

fn swap_for_lookalike(name: Str) {
  (top, some(below)) = name.cut('/') else return attach(name, "other {name}")
  on_disk(() => {
    io.rename("disks/{top}/{below}", "disks/gone", durable: false)
    io.rename("disks/other {top}/{below}", "disks/{top}/{below}", durable: false)
  })
}

// Each leaves a card that would be safe if the check began afterward, so only a watch can see it.
table Touch   | path: Text {
  write_index | "card/idx"
  open_shot   | "card/a.jpg"
}

fn touch(how: Touch) {
  match how {
    :write_index => write_unstamped(how.path)
    :open_shot => on_disk(() => {
      io.open_to_write(system.any_path(how.path), create: false, durable: false).close()
    })
  }
}

fn exit_codes_at_each_operation(
  arguments: Str,
  reset: fn(),
  interfere: concurrent fn(),
) -> List<Int> {
  at_each_operation(arguments, reset, interfere, (outcome, _) => Int(outcome.exit_code))
}

// Runs a check for each of its calls to the disk, and fails that one.
fn expect_no_failure_to_pass(arguments: Str) {
  undisturbed = run_command(arguments)
  var call = 0, recovered = 0
  loop {
    main_host().edit_disk(disk => { disk.failing_calls = [call] })
    outcome = run_command(arguments)
    if not main_host().edit_disk(disk => disk.failing_calls.is_empty()) { break }
    if outcome == undisturbed { recovered += 1 } else { expect outcome.exit_code is 1 | 2 }
    call += 1
  }

  // The library gets past one failure by itself, in each of the two looks for a writer of
  // card/d/b.
  expect undisturbed.exit_code == 0 and call > 50 and recovered == 2
}

// Files that change

test "a change at any point of the check prevents safe" with scenarios {
  until_first_file_is_listed = 5
  after_first_copy_is_looked_at_again = 12
  how = each(Meddling.all)
  with_files([], () => {
    exit_codes = exit_codes_at_each_operation(
      "card archive",
      () => reset_and_settle(two_copies),
      () => meddle(how),
    )

    // These two leave a card that's safe, if they come before the check has seen it.
    first = if how is :remove_original | :rename_folder { until_first_file_is_listed } else { 0 }
    end = exit_codes.size - after_first_copy_is_looked_at_again
    expect exit_codes[first..end].all(code => code == 1)
  })
}

test "a write that leaves the stamp alone prevents safe" with scenarios {
  after_watches_are_read = 17  // The looks that are left only see stamps.
  path = each("card/a", "archive/x", "card/d/b", "archive/y")
  with_files([], () => {
    exit_codes = exit_codes_at_each_operation(
      "card archive",
      () => reset_and_settle(two_copies),
      () => write_unstamped(path),
    )
    expect exit_codes[..exit_codes.size - after_watches_are_read].all(code => code == 1)
  })
}

test "a card file that's written while the archive is being listed has changed" with scenarios {
  amid_archive_listing = 40  // Each of the archive's files takes an operation.
  how = each(Touch.all)
  with_files([], () => {
    reset_to_shot_and_index(others: 40)
    (outcome, _) = run_interrupted(ignoring_index, amid_archive_listing, () => touch(how))
    expect outcome.exit_code == 1 and outcome.stdout.lines().has("changed      \"{how.path}\"")
  })
}

test "a writer is seen from when the card is listed, whatever's in the archive" with scenarios {
  until_card_is_listed = 6
  after_watches_are_read = 13
  how = each(Touch.all)
  others = each(0, 10)
  with_files([], () => {
    exit_codes = exit_codes_at_each_operation(
      ignoring_index,
      () => reset_to_shot_and_index(others),
      () => touch(how),
    )

    watched = exit_codes[until_card_is_listed..exit_codes.size - after_watches_are_read]
    expect watched == List.filled(watched.size, 1)
  })
}

test "an ignored file that becomes a shot at any point prevents safe" with scenarios {
  after_second_reading = 38
  after_watches_are_read = 16
  after_last_listing = 0
  (is_stamped, max_watches, unseen) = each(
    (true, 3, after_last_listing),
    (false, 3, after_watches_are_read),
    (false, 0, after_second_reading),
  )

  with_files([], () => {
    main_host().edit_disk(disk => { disk.max_watches = max_watches })
    exit_codes = exit_codes_at_each_operation(
      ignoring_d,
      () => reset_and_settle(one_ignored),
      () => if is_stamped { write_file("card/d/b", "II") } else { write_unstamped("card/d/b") },
    )

    expect exit_codes[..exit_codes.size - unseen].all(code => code == 1)
  })
}

test "no pattern excuses a file that appears, changes or goes" with scenarios {
  before_comparing = 40  // The ignored file has been read by then.
  (how, row) = each(
    ("appears", `appeared     "card/d/new"`),
    ("changes", `changed      "card/d/b"`),
    ("goes", `changed      "card/d/b"`),
  )

  with_files([], () => {
    reset_and_settle(one_ignored)
    (outcome, _) = run_interrupted(ignoring_d, before_comparing, () => match how {
      "appears" => write_file("card/d/new", "")
      "changes" => write_file("card/d/b", "HO")
      else => remove_file("card/d/b")
    })

    expect outcome.exit_code == 1 and outcome.stdout.lines().has(row)
  })
}

// Folders and disks that are swapped

test "a disk that's swapped or unmounted at any point of the check prevents safe" with scenarios {
  after_card_is_reopened = 5
  after_archive_is_reopened = 10
  (name, unseen) = each(("card", after_card_is_reopened), ("archive", after_archive_is_reopened))
  replacement = each("other", "unmounted")

  files: List<(Str, [u8])> = [
    ("disks/card/a", "one"),
    ("disks/archive/a", "one"),
    ("disks/other/a", "two"),
  ]

  with_files(files, () => {
    on_disk(() => io.make_folders("disks/unmounted"))
    main_host().edit_disk(disk => for top in ["card", "archive"] { disk.mount("disks/{top}") })
    exit_codes = exit_codes_at_each_operation(
      "card archive",
      () => for top in ["card", "archive"] { attach(top, top) },
      () => attach(name, replacement),
    )

    // A card that's gone from the start gets no verdict.
    expect exit_codes[0] == if (name, replacement) == ("card", "unmounted") { 2 } else { 1 }
    expect exit_codes[1..exit_codes.size - unseen].all(code => code == 1)
  })
}

test "a folder that's swapped for a lookalike at any point prevents safe" with scenarios {
  after_copy_is_opened_again = 30  // for the second comparison, which only an unwatched one gets
  after_inode_is_looked_at = 22
  after_archive_is_reopened = 13
  after_card_is_reopened = 8
  after_subfolder_is_looked_at_again = 3

  max_watches = each(0, 2)
  (name, unseen) = each(
    ("card", after_card_is_reopened),
    ("card/d", after_subfolder_is_looked_at_again),
    ("archive", after_archive_is_reopened),
    (
      "archive/d",
      if max_watches == 0 { after_copy_is_opened_again } else { after_inode_is_looked_at },
    ),
  )

  with_files([], () => {
    main_host().edit_disk(disk => { disk.max_watches = max_watches })
    exit_codes = exit_codes_at_each_operation(
      "card archive",
      reset_to_lookalike_trees,
      () => swap_for_lookalike(name),
    )

    expect exit_codes[..exit_codes.size - unseen].all(code => code == 1)
  })
}

// A disk that fails

test "a disk that fails at any point of the check prevents safe" with scenarios {
  with_files([], () => {
    reset_and_settle(two_copies)
    expect_no_failure_to_pass("card archive")
  })
}

test "a disk that fails at any point prevents safe, with a file to ignore" with scenarios {
  with_files([], () => {
    reset_and_settle(one_ignored)
    expect_no_failure_to_pass(ignoring_d)
  })
}
