import file_details
import io
import system { Disks, FakeDisk, FileTime }
import tasks
import unix { FakeWatch }

with Fs, Disk, Disks, FileInfo, FileControl = FakeDisk.new(), Watch = FakeWatch.new()

const size = 20 * block_size

// The same bytes every time, apart from one.
fn photo(at: Size, byte: u8) -> List<u8> {
  var bytes = List.filled(size, u8(0))
  bytes[at] = byte
  bytes
}

fn files_in(folder: io.Folder) -> List<Entry> { listing.list(folder, :card).files() }

fn open_folders() -> Folders {
  Folders { card: io.Folder.open_to_read("card"), archive: io.Folder.open_to_read("archive") }
}

fn no_findings() -> Findings { Findings { watches: Watches("card", "archive") } }

fn search_disk() -> Findings {
  folders = open_folders()
  var findings = no_findings()
  find_copies(folders, files_in(folders.card), files_in(folders.archive), edit findings)
  findings
}

// How many archive files were opened, and how many bytes were read from them.
fn Findings.cost(self) -> (Int, Int) { (@archive_files_opened.size, @archive_bytes_read) }

fn Findings.pairs(self) -> List<Text> {
  @matches.map((path, found) => "{path}={found.found.path}").sorted()
}

test "a file of another size isn't opened" {
  Fs.files["card/a"] = photo(0, 1)
  Fs.files["archive/a"] = photo(0, 1) + [0]
  findings = search_disk()
  expect findings.cost() == (0, 0) and findings.matches.is_empty() and findings.faults.is_empty()
}

test "a lookalike costs one sample, wherever the card's files differ" {
  at = each(0, 7 * block_size + 5, size - 1)
  for byte in 1..=3 { Fs.files["card/{byte}"] = photo(at, u8(byte)) }
  for byte in 4..=9 { Fs.files["archive/{byte}"] = photo(at, u8(byte)) }
  findings = search_disk()
  expect findings.cost() == (6, 6 * block_size)
  expect findings.matches.is_empty() and findings.faults.is_empty()
}

test "a lookalike still costs one sample when only one card file is left" {
  for name in ["card/a", "archive/a"] { Fs.files[name] = photo(7 * block_size, 1) }
  Fs.files["card/b"] = photo(7 * block_size, 2)
  for byte in 3..=9 { Fs.files["archive/{byte}"] = photo(7 * block_size, u8(byte)) }
  expect search_disk().cost() == (8, 4 * block_size + size + 7 * block_size)
}

test "a copy that was never filled is ruled out by its end" {
  Fs.files["card/a"] = photo(size - 1, 1)
  Fs.files["archive/a"] = photo(0, 0)
  findings = search_disk()
  expect findings.cost() == (1, 2 * block_size)
  expect findings.matches.is_empty() and findings.faults.is_empty()
}

test "where one full comparison failed, later candidates are sampled" {
  Fs.files["card/a"] = photo(0, 0)
  for byte in 1..=5 {
    Fs.files["archive/{byte}"] = photo(17 * block_size, u8(byte))
  }

  expect search_disk().archive_bytes_read == 3 * block_size + size + 4 * block_size
}

test "a copy that kept its name or its time is tried first, and ends the search" {
  Fs.files["card/m"] = photo(0, 1)
  for name in ["a", "z"] { Fs.files["archive/{name}"] = photo(0, 2) }
  name = each("m", "n")
  Fs.files["archive/{name}"] = photo(0, 1)
  then = FileTime.from_seconds(1000)
  if name == "n" {
    file_details.set_times("card/m", then, then)
    file_details.set_times("archive/n", then, then)
  }

  findings = search_disk()
  expect findings.pairs() == ["m={name}"] and findings.archive_files_opened.size == 1
}

test "the newest lookalike is tried first" {
  Fs.files["card/m"] = photo(0, 1)
  for name in ["a", "n", "z"] { Fs.files["archive/{name}"] = photo(0, 2) }
  then = FileTime.from_seconds(1000)
  file_details.set_times("card/m", then, then)  // So that no candidate has its time.
  _ = tasks.sleep(1h)
  io.save("archive/n", photo(0, 1))
  findings = search_disk()
  expect findings.pairs() == ["m=n"] and findings.archive_files_opened.size == 1
}

test "hard links in the archive are tried once" {
  Fs.files["card/a"] = photo(0, 1)
  Fs.files["archive/x"] = photo(0, 2)
  file_details.make_hard_link("archive/x", "archive/y")
  expect search_disk().cost() == (1, block_size)
}

test "identical card files share a copy" {
  for path in ["card/a", "card/b", "archive/x"] { Fs.files[path] = photo(5, 1) }
  expect search_disk().pairs() == ["a=x", "b=x"]
}

test "whichever call fails, the other files are still found" {
  for name, byte in Map.of_pairs([("a", 1), ("b", 2), ("c", 2), ("d", 3)]) {
    for top in ["card", "archive"] { Fs.files["{top}/{name}"] = photo(9000, u8(byte)) }
  }

  folders = open_folders()
  (originals, candidates) = (files_in(folders.card), files_in(folders.archive))
  call = each(0..=250)
  Fs.failing_calls = [call]
  var findings = no_findings()
  find_copies(folders, originals, candidates, edit findings)
  expect findings.matches.size >= 4 - findings.faults.size and findings.faults.size <= 1
  if call == 250 { expect not Fs.failing_calls.is_empty() }  // So no call was left out.
}

test "looking for a short copy samples only smaller files, and stops at the longest" {
  Fs.files["card/a"] = photo(0, 1)
  Fs.files["archive/larger"] = photo(0, 1) + [0]
  Fs.files["archive/unrelated"] = photo(0, 2).first_items(size - 1)
  Fs.files["archive/long"] = photo(0, 1).first_items(2 * block_size)
  Fs.files["archive/short"] = photo(0, 1).first_items(10)

  folders = open_folders()
  var findings = no_findings()
  find_cut_short(folders, files_in(folders.card), files_in(folders.archive), edit findings)
  expect findings.pairs() == ["a=long"] and findings.cost() == (2, 3 * block_size)
}
