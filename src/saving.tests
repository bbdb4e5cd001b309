import system { Disks, FakeDisk }
import unix { FileInfo }

with Fs, Disk, Disks, FileInfo, FileControl = FakeDisk.new()

fn place(path: Str) -> Place { locate(system.any_path(path)) }

fn make_link(target: Str, at: Path) { file_details.make_symlink(system.any_path(target), at) }

test "only a regular file, or a free name in a folder, is a place for a report" {
  Fs.write_file("log/old", "report")
  file_details.make_pipe("pipe", 0o600)
  make_link("nowhere/new", "dangling")
  for path in ["new", "log/new", "log/old", "/here/log/../new"] { _ = place(path) }

  (path, reason) = each(
    ("nowhere/new", FsError.missing),
    ("dangling", :denied),  // The library won't follow a link into a folder that it can't find.
    ("new/", :invalid),
    ("log", :is_folder),
    ("log/", :is_folder),
    (".", :is_folder),
    ("log/old/new", :not_folder),
    ("pipe", :not_file),
    ("/dev/null", :not_file),
  )

  expect place(path) fails CantSave { file: path, obstacle: :failed(reason) }
}

fn is_on_card(path: Str) -> Bool {
  place(path).is_on_card("card", listing.list(io.Folder.open_to_read("card"), :card).identities())
}

test "a place is on the card by any route" {
  for path in ["card/d/a", "card 2/a"] { Fs.write_file(path, "one") }
  make_link("card/d", "to folder")
  make_link("card/d/a", "to file")
  make_link("card/new", "dangling")
  file_details.make_hard_link("card/d/a", "hard")

  for path in ["card/new", "card/d/a", "card 2/../card/new", "to folder/new", "to file"] {
    expect is_on_card(path)
  }

  expect is_on_card("dangling") and is_on_card("hard")
  for path in ["new", "card/../new", "card 2/a", "card 2/new"] { expect not is_on_card(path) }
}

test "a place is on the card if either its folder's identity or its path says so" {
  for path in ["card/a", "second mount/a"] { Fs.write_file(path, "one") }
  mounted = listing.list(io.Folder.open_to_read("second mount"), :card).identities()
  expect place("second mount/new").is_on_card("card", mounted)
  expect place("card/new").is_on_card("card", Set())
}

fn displaced_by(path: Str) -> List<Text> {
  archive = listing.list(io.Folder.open_to_read("archive"), :archive(Set()))
  place(path).displaced_in(archive, originals: []).map(file => file.entry.path)
}

test "a save displaces one name, and not its namesakes or hard links" {
  for path in ["archive/r", "archive/d/r", "archive/d/other", "r"] { Fs.write_file(path, "old") }
  file_details.make_hard_link("archive/d/r", "archive/d/twin")
  file_details.make_hard_link("archive/d/r", "outside")
  make_link("archive/d/r", "link")
  make_link("archive/d", "folder")

  expect displaced_by("archive/r") == ["r"]
  for path in ["archive/d/r", "link", "folder/r"] { expect displaced_by(path) == ["d/r"] }
  for path in ["r", "outside", "archive/d/new", "archive/R"] { expect displaced_by(path) == [] }
}

test "a save displaces a file that's spelled in another case, if the disk ignores that" {
  Fs.ignores_case = true
  Fs.write_file("archive/d/beach.jpg", "photo one")
  Fs.write_file("archive/d/dunes.jpg", "photo three")
  expect displaced_by("archive/D/BEACH.JPG") == ["d/beach.jpg"]
}

test "a save displaces what an unfinished one left in its folder" {
  left = ".r.2138d5192571b731.saving~"
  for folder in ["d", "e"] { Fs.write_file("archive/{folder}/{left}", "") }
  for name in ["r", "other"] { expect displaced_by("archive/d/{name}") == ["d/{left}"] }
}

test "the file that a save really makes is displaced, even if it has a card file's size" {
  name = each("r", "Report.2027.TXT", ".hidden", "n".repeat(255), "é".repeat(127))
  io.make_folders("archive")
  folder = io.Folder.open_to_edit("archive")
  :ok(draft) = Disk.draft(folder.handle, name, :writable, none) else panic("it's free")
  archive = listing.list(folder, :archive(Set()))
  for spelling in [name, name.upper_ascii()] {
    displaced = place("archive/{spelling}").displaced_in(archive, originals: archive.files())
    expect displaced.size == 1 and displaced.map(file => file.entry) == archive.files()
  }

  _ = Disk.close(draft)
}

test "undoing a save leaves a later one alone" {
  if each(true, false) { Fs.write_file("report", "SAFE to wipe: older") }
  first = place("report")
  backup = first.back_up()
  first.save("SAFE to wipe: first")
  later = each("SAFE to wipe: second", "photo")
  io.save("report", later)
  first.put_back(backup, "SAFE to wipe: first")
  expect io.read_text("report") == later
}
