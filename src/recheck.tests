import io
import system { Disks, FakeDisk }
import unix { FakeWatch }
import ./listing { Problem }
import ./patterns

with Fs, Disk, Disks, FileInfo, FileControl = FakeDisk.new(), Watch = FakeWatch.new()

// Searches for the copy of card/a, and of any other file there but a log. The card's files are
// watched first.
fn searched(max_watches: Int) -> (Folders, Findings) {
  for path in ["card/a", "archive/x"] { Fs.write_file(path, "one") }
  Fs.max_watches = max_watches
  folders = Folders {
    card: io.Folder.open_to_read("card"),
    archive: io.Folder.open_to_read("archive"),
  }

  originals = listing.list(folders.card, :card).files()
  var findings = Findings { watches: Watches("card", "archive") }
  findings.watches.keep_card(originals)
  search.survey_card(folders, originals, edit findings)
  search.set_aside(folders, originals, [patterns.parse("*.log")], edit findings)
  candidates = listing.list(folders.archive, :archive(Set())).files()
  search.find_copies(folders, findings.unsettled(originals), candidates, edit findings)
  (folders, findings)
}

// Rechecks with nothing that's been flushed.
fn find_faults(folders: Folders, edit findings: Findings) -> Map<Text, Fault> {
  var flushes = flushing.flush(folders.archive, [])
  find_faults_and_reflush(folders, edit findings, edit flushes)
}

test "a copy is read again only if it or its original has no watch" {
  (max_watches, bytes_read) = each((0, 6), (1, 6), (2, 3))
  var (folders, findings) = searched(max_watches)
  expect find_faults(folders, edit findings).is_empty()
  expect findings.archive_bytes_read == bytes_read
}

test "a write that leaves the stamp alone is found, with or without watches" {
  (max_watches, path, blamed) = each(
    (2, "card/a", Side.card),
    (2, "archive/x", Side.archive),
    (1, "archive/x", Side.archive),
    (0, "card/a", Side.card),
    (0, "archive/x", Side.card),
  )

  var (folders, findings) = searched(max_watches)
  file = io.open_to_write(system.any_path(path))
  Fs.files[path][0] ^= 1
  file.close()
  expect find_faults(folders, edit findings).get("a") is some(Fault { side, problem: :changed, .. })
    and side == blamed
}

test "a writer that still has the file is found, with or without watches" {
  (path, side) = each(("card/a", Side.card), ("archive/x", Side.archive))
  var (folders, findings) = searched(each(0, 2))
  file = io.open_to_write(system.any_path(path))
  expect find_faults(folders, edit findings).get("a") is some(fault)
    and (fault.side, fault.problem) == (side, :open_for_writing)
  file.close()
}

test "a second comparison that fails is a fault" {
  var (folders, findings) = searched(0)
  Disk.read_at.answer_next(:failed(:other))
  expect find_faults(folders, edit findings).get("a")
    == Fault { side: :card, path: "a", problem: :unreadable(:other) }
}

test "the files are compared again if the system gives no watcher at all" {
  Watch.open.answer_next(:failed(:too_many))
  var (folders, findings) = searched(2)
  expect find_faults(folders, edit findings).is_empty() and findings.archive_bytes_read == 6
}

test "the largest unwatched file is compared again first" {
  for top in ["card", "archive"] { Fs.write_file("{top}/movie", "much longer") }
  var (folders, findings) = searched(0)
  Disk.read_at.answer_next(:failed(:other))
  expect find_faults(folders, edit findings).keys() == ["movie"]
}

test "a file that takes the place of one with its stamp is compared in its turn" {
  side = each(Side.all)
  (replacement, blamed) = each(("different", some(side)), ("same", none))
  for top in ["card/d", "archive/d", "same"] { Fs.files["{top}/b"] = [1] }
  Fs.files["different/b"] = [2]
  var (folders, findings) = searched(4)
  expect io.Folder.open_to_edit(".").swap("{side.name}/d", replacement)
  expect find_faults(folders, edit findings).get("d/b")?.side == blamed
}

test "a copy that gives way to the card's own file doesn't match again" {
  for top in ["card", "archive"] { Fs.files["{top}/b"] = [1] }
  var (folders, findings) = searched(each(0, 4))
  folders.archive = io.Folder.open_to_read("card")
  expect find_faults(folders, edit findings).get("b")
    == Fault { side: :archive, path: "b", problem: :changed }
}

fn problem_with(path: Str, folders: Folders, edit findings: Findings) -> Problem? {
  find_faults(folders, edit findings).get(path)?.problem
}

test "an ignored file is read again only if it has no watch" {
  (max_watches, expected) = each((0, some(Problem.unreadable(:other))), (3, none))
  Fs.write_file("card/0.log", "log")
  var (folders, findings) = searched(max_watches)
  expect find_faults(folders, edit findings).is_empty()
  Disk.read_at.answer_next(:failed(:other))
  expect problem_with("0.log", folders, edit findings) == expected
}

test "a write to an ignored file that leaves the stamp alone is found, with or without watches" {
  Fs.write_file("card/0.log", List.filled(5000, u8(0)))
  var (folders, findings) = searched(each(0, 3))
  file = io.open_to_write("card/0.log")
  at = each(0, 4999)
  Fs.files["card/0.log"][at] ^= 1
  expect problem_with("0.log", folders, edit findings) == :open_for_writing
  file.close()
  expect problem_with("0.log", folders, edit findings) == :changed
}

test "a file that takes the place of an ignored one with its stamp is read in its turn" {
  (replacement, expected) = each(("different", some(Problem.changed)), ("same", none))
  for top in ["card/d", "same"] { Fs.files["{top}/0.log"] = copy "no".bytes }
  Fs.files["different/0.log"] = copy "II".bytes
  var (folders, findings) = searched(3)
  expect io.Folder.open_to_edit(".").swap("card/d", replacement)
  expect problem_with("d/0.log", folders, edit findings) == expected
}
