import file_details
import system { FakeDisk }

fn sample_disk() -> FakeDisk {
  var disk = FakeDisk.new()
  for path in ["top/a", "top/.hidden", "top/d/b", "top/d/e/c", "other/x"] {
    disk.files[path] = copy "abc".bytes
  }

  disk
}

with Fs, Disk, FileInfo, FileControl = sample_disk()

fn Listing.paths(self) -> List<Text> { @entries.map(entry => entry.path) }

test "lists hidden files and every level, and follows no link" {
  file_details.make_symlink("../other", "top/link")
  listing = list(io.Folder.open_to_read("top"), :card)
  expect listing.paths() == ["", ".hidden", "a", "d", "link", "d/b", "d/e", "d/e/c"]
  expect listing.entries.count(entry => entry.is_file() and entry.stamp.size == 3) == 4
  expect listing.unreadable.is_empty()
}

test "a listing of the archive doesn't enter the card's folders" {
  top = io.Folder.open_to_read("top")
  (subfolder, itself) = (Set.of([look_up(top, "d").identity]), Set.of([look_up(top, "").identity]))
  expect list(top, :archive(subfolder)).paths() == ["", ".hidden", "a", "d"]
  expect list(top, :archive(itself)).paths() == [""]
}

test "reports a folder that can't be read" {
  file_details.chmod("top/d", 0)
  expect list(io.Folder.open_to_read("top"), :card).unreadable
    == [Unreadable { path: "d", problem: :unreadable(:denied) }]
}

test "reports a name that's listed but can't be found" {
  top = io.Folder.open_to_read("top")
  FileInfo.stat.answer_next(:failed(:missing))
  expect list(top, :card).unreadable
    == [Unreadable { path: ".hidden", problem: :unreadable(:missing) }]
}

test "whichever call fails, nothing is left out in silence" {
  top = io.Folder.open_to_read("top")
  whole = list(top, :card)
  Fs.failing_calls = [each(0..30)]
  listing = list(top, :card)
  expect listing == whole or not listing.unreadable.is_empty()
}

// Two files, a folder, and a file that has a real hard link.
type Thing = photo | clip | folder | linked

// The names in a damaged folder, in the disk's order. The disk ignores their case.
data Listed { thing: Thing, is_upper: Bool }

fn Listed.name(self) -> Text {
  if @is_upper { @thing.name.upper_ascii() } else { @thing.name }
}

test "of the names that lead to one thing, only the first is taken for it" (listed: List<Listed>) {
  Fs.ignores_case = true
  for name in ["photo", "clip", "folder/inside", "linked"] { Fs.write_file("card/{name}", "abc") }
  file_details.make_hard_link("card/linked", "other/link")
  Fs.list.answer_next(:ok(listed.map(each => each.name()).sorted()))
  FileInfo.read_folder.answer_next(:ok(listed.map(each => unix.Entry {
    name: copy each.name().bytes,
    kind: :unknown,
  })))

  var reached: List<Text> = [""], hidden = List<Text>()
  for at, item in listed {
    if listed[..at].any(
      earlier => earlier == item or (earlier.thing == item.thing and item.thing != :linked)
    ) {
      hidden.push(item.name())
    } else {
      reached.push(item.name())
      if item.thing == :folder { reached.push("{item.name()}/inside") }
    }
  }

  listing = list(io.Folder.open_to_read("card"), :card)
  expect listing.paths().sorted() == reached.sorted()
  expect listing.unreadable.sorted_by(failure => failure.path[..])
    == hidden.sorted().map(path => Unreadable { path, problem: :hidden })
}

test "namesakes are found in a subfolder too, by their inode and not their spelling" {
  Fs.ignores_case = true
  Fs.write_file("card/d/é", "abc")
  for names in ["d", "É é"] {
    Fs.list.answer_next(:ok(names.words().map(name => Text(name))))
  }

  listing = list(io.Folder.open_to_read("card"), :card)
  expect listing.paths() == ["", "d", "d/é"]
  expect listing.unreadable == [Unreadable { path: "d/É", problem: :hidden }]
}

test "a folder with namesakes is unreadable if their order can't be read" {
  Fs.ignores_case = true
  Fs.list.answer_next(:ok(["A", "a"]))
  FileInfo.read_folder.answer_next(:failed(:other))
  expect list(io.Folder.open_to_read("top"), :card).unreadable
    == [Unreadable { path: "", problem: :unreadable(:other) }]
}
