// Compares the whole check with a plain model, which holds every file in memory.
import file_details
import system { At, Disks, FakeDisk, FileTime, FsError, OpenFile }
import unix { FakeWatch, FileInfo }
import ./patterns
import ./reading { Side }
import ./verdict { Status }

with Fs, Disk, Disks, FileInfo, FileControl = FakeDisk.new(), Watch = FakeWatch.new()

// Files are made of a few pieces, so that they often share a size or a start. The long pieces are
// alike but for one byte, and aren't a whole number of blocks.
type Piece = short | plain | marked_early | marked_late
type Contents = List<Piece> where it.size <= 4

fn bytes_of(contents: [Piece]) -> List<u8> {
  contents.flat_map(piece => {
    var bytes = List.filled(if piece == :short { 1 } else { 5000 }, u8(0))
    if piece == :marked_early { bytes[100] = 1 }
    if piece == :marked_late { bytes[4999] = 1 }
    bytes
  })
}

// A number picks a card file.
type Archived =
  | other(Contents)
  | whole(u8)
  | cut(u8, kept: u16)
  | damaged(u8, at: u16)
  | hard_link(u8)
  | symbolic_link(u8)

type Card = List<Contents> where 1 <= it.size <= 8

// The archive's separate files, and the card file that each of its links leads to.
data Model { files: Map<Text, List<u8>> = Map(), links: Map<Text, Int> = Map() }

// Puts `item` in the archive at `path`, whose folder has to be there.
fn Model.add(edit self, path: Str, item: Archived, card: [List<u8>]) {
  place = system.any_path("archive/{path}")
  match item {
    :other(contents) => @files[path] = bytes_of(contents)
    :whole(pick) => @files[path] = card[Int(pick) % card.size]
    :cut(pick, kept) => @files[path] = card[Int(pick) % card.size].first_items(kept)
    :damaged(pick, at) => {
      var bytes = copy card[Int(pick) % card.size]
      if not bytes.is_empty() { bytes[Int(at) % bytes.size] = 9 }
      @files[path] = bytes
    }
    :hard_link(pick) => {
      @links[path] = Int(pick) % card.size
      file_details.make_hard_link("card/{Int(pick) % card.size}", place)
    }
    :symbolic_link(pick) => {
      @links[path] = Int(pick) % card.size
      to_top = "../".repeat(path.count("/") + 1)
      file_details.make_symlink(system.any_path("{to_top}card/{Int(pick) % card.size}"), place)
    }
  }

  if @files.get(path) is some(bytes) { Fs.write_file("archive/{path}", bytes) }
}

// Writes a card and an archive, and names each of their files by its number.
fn write_trees(originals: [List<u8>], archive: [Archived]) -> Model {
  for number, bytes in originals { Fs.write_file("card/{number}", bytes) }

  io.make_folders("archive")
  var model = Model {}
  for number, item in archive { model.add("x{number}", item, originals) }
  model
}

fn Model.allows(self, status: Status, number: Int, original: [u8]) -> Bool {
  if @files.any((_, bytes) => bytes == original) {
    return status is :held(name) and @files.get(name) is some(bytes) and bytes == original
  }

  if @links.any((_, target) => target == number) {
    return status is :link_only(name) and @links.get(name) == number
  }

  starts = @files.values().filter(bytes => not bytes.is_empty() and original.starts_with(bytes))
  longest = starts.max_by(bytes => bytes.size) else return status == :absent
  status is :cut_short(name, kept, whole)
    and @files.get(name) == longest
    and (kept, whole) == (longest.size, original.size)
}

test "matches a plain model" (card: Card, archive: List<Archived>) {
  originals = card.map(contents => bytes_of(contents))
  model = write_trees(originals, archive)

  outcome = run("card", "archive", is_quick: false)
  expect outcome.lines.size == originals.size and outcome.not_searched.is_empty()
  for number, line in outcome.lines {
    expect line.path == "{number}" and model.allows(line.status, number, originals[number])
  }

  expect verdict.is_safe(outcome.lines)
    == originals.all(original => model.files.values().has(original))
}

fn statuses() -> List<Status> {
  run("card", "archive", is_quick: false).lines.map(line => line.status)
}

fn identity_at(path: Str) -> listing.Identity {
  listing.look_up(io.Folder.open_to_read("."), path).identity
}

// Describes files as another kind of disk would.
shared type OddDisk {
  numbers: Map<Int, Int> = Map(),  // inode numbers to show in place of the disk's own
  // With this, a file gets a new number at each look at its name, as on FAT once it has dropped out
  // of the cache.
  drift: Int = 0,
  offset: Int = 0,
  has_one_time: Bool = false,  // FAT gives a file's modified time as its changed time too.
}

OddDisk is FileInfo {
  forward id_of,
    open_parent,
    read_folder,
    read_names,
    read_link_in,
    disk_space,
    get_attribute,
    read_attributes,
    check_access,
    has_writer_in,
    real_path_of,
    take_cause,
    forget_causes,
    are_new_files_private

  fn stat(edit self, at: At, follow: Bool) -> FileInfo.stat {
    @offset += @drift
    match FileInfo.stat(at, follow) {
      :ok(real) => :ok(@shown(real, @offset))
      :failed(reason) => :failed(reason)
    }
  }

  fn stat_of(self, file: OpenFile) -> FileInfo.stat_of {
    match FileInfo.stat_of(file) {
      :ok(real) => :ok(@shown(real, 0))
      :failed(reason) => :failed(reason)
    }
  }
}

fn OddDisk.shown(self, real: unix.Metadata, offset: Int) -> unix.Metadata {
  unix.Metadata {
    ..real,
    inode: (@numbers.get(real.inode) else real.inode) + offset,
    changed: if @has_one_time { real.modified } else { real.changed },
  }
}

test "a copy counts even if another disk gives it the inode number of its original" {
  for path in ["card/d/a", "archive/d/a"] { Fs.write_file(path, "one") }
  Fs.mount("card")
  below = each("", "/d", "/d/a")
  numbers = Map.of_pairs([(identity_at("archive{below}").inode, identity_at("card{below}").inode)])
  with FileInfo = OddDisk { numbers } { expect statuses() == [:held("d/a")] }
}

test "a card file isn't its own copy, even if it was listed under two inode numbers" {
  Fs.write_file("card/a", "one")
  io.make_folders("archive")
  file_details.make_hard_link("card/a", "archive/x")
  with FileInfo = OddDisk { drift: 1000 } { expect statuses() == [:link_only("x")] }
}

test "a file that's only renumbered is compared again, and its copy counts" {
  for path in ["card/a", "archive/x"] { Fs.write_file(path, "one") }
  with FileInfo = OddDisk { drift: 1000 } {
    outcome = run("card", "archive", is_quick: false)
    expect verdict.is_safe(outcome.lines) and outcome.archive_bytes_read == 6
  }
}

test "there's no verdict if reports of writes were lost" {
  for path in ["card/a", "archive/x"] { Fs.write_file(path, "one") }
  Watch.read.answer_next(:failed(:other))
  expect statuses() fails Refusal.lost_track
}

test "a copy counts on a disk that can't say who has a file open" {
  for path in ["card/a", "archive/x"] { Fs.write_file(path, "one") }
  for _ in 0..4 { FileInfo.has_writer_in.answer_next(:unknown) }
  expect statuses() == [:held("x")]
}

test "a card file that can't be opened is unreadable, even if nothing has its size" {
  Fs.write_file("card/a", "one")
  Fs.write_file("archive/x", "longer")
  file_details.chmod("card/a", 0)
  expect run("card", "archive", is_quick: true).lines
    == [Line { path: "a", status: :unreadable(:denied) }]
}

test "a card whose only file can't be looked at isn't taken for empty" {
  for path in ["card/a", "archive/x"] { Fs.write_file(path, "one") }
  Fs.denied = ["card/a"]
  expect statuses() == [:unreadable(:denied), :unreadable(:denied)]  // one for each listing
}

test "one copy on the card's own file system is enough for the caution" {
  for path in ["card/a", "archive/near/x"] { Fs.write_file(path, "one") }
  for path in ["card/b", "archive/far/y"] { Fs.write_file(path, "two") }
  Fs.mount("archive/far")
  outcome = run("card", "archive", is_quick: false)
  expect verdict.is_safe(outcome.lines) and outcome.shares_disk
}

// A damaged card can list two files under one name, and opening it only ever reaches the first.
test "a file that's hidden behind its namesake is unreadable" {
  for path in ["card/a", "archive/x"] { Fs.write_file(path, "one") }
  for names in ["a a", "x", "a a"] {
    Fs.list.answer_next(:ok(names.words().map(name => Text(name))))
  }

  expect statuses() == [:held("x"), :hidden, :hidden]
}

fn write_dated(path: Str, contents: [u8], time: FileTime) {
  Fs.write_file(path, contents)
  file_details.set_times(system.any_path(path), time, time)
}

// FAT keeps the camera's local time, so the day's pictures may be dated now and for hours ahead.
test "a time-lapse from a camera whose clock is ahead doesn't hold up the check" {
  io.make_folders("archive")
  for frame in 0..600 {
    time = FileTime.from_seconds(Clock.now().seconds() + 2 * frame)
    write_dated("card/{frame.zero_pad(3)}", "{frame}", time)
  }

  start = Clock.now()
  with FileInfo = OddDisk { has_one_time: true } { expect statuses().size == 600 }
  expect Clock.now() - start < 5s
}

type Gap = Int where 0 <= it <= 3

// Each file is dated some seconds after the one before, starting a little before now.
test "the check waits only a few seconds, whatever the files' times" (gaps: List<(Side, Gap)>) {
  for top in ["card", "archive"] { Fs.write_file("{top}/first", "same") }
  var seconds = Clock.now().seconds() - 3
  for number, (side, gap) in gaps {
    seconds += gap
    name = number.zero_pad(4)
    write_dated("{side.name}/{name}", name, FileTime.from_seconds(seconds))
  }

  start = Clock.now()
  with FileInfo = OddDisk { has_one_time: true } { expect statuses().has(:held("first")) }
  expect Clock.now() - start < 5s
}

test "the check waits out the tick of the newest file, on either side" {
  now = Clock.now().seconds()
  for top in ["card", "archive"] {
    for name in ["a", "b", "c"] {
      write_dated("{top}/{name}", name, FileTime.from_seconds(now - 1))
    }
  }

  write_dated("{each(Side.all).name}/b", "b", FileTime.from_seconds(now))
  with FileInfo = OddDisk { has_one_time: true } { expect statuses().size == 3 }
  expect Clock.now().seconds() == now + 2
}

// Writes a file as `cp` does, so that neither it nor its new folders are on the disk yet.
fn write_unsaved(path: Str, contents: [u8]) {
  here = io.Folder.open_to_edit(".")
  here.make_folders(path.cut_last('/').0, durable: false)
  here.open_to_write(path, durable: false).add(contents)
}

fn cut_power() { Disk.restart(0) }

test "a fresh copy that's called safe survives a power cut" {
  Fs.write_file("card/clip", "one")
  io.make_folders("archive")
  write_unsaved("archive/new/clip", "one")
  expect verdict.is_safe(run("card", "archive", is_quick: each(false, true)).lines)
  cut_power()
  expect io.read_text("archive/new/clip") == "one"
}

type MidFlush = write_unstamped(Text) | replace(Text, Text)

// Notes the path of each flush, and fails those in `failures`. Any `mid_flush` change comes as the
// archive itself is first flushed.
type FlushLog {
  failures: Map<Text, FsError> = Map(),
  mid_flush: MidFlush? = none,
  paths: List<Text> = [],
}

FlushLog is Disk {
  forward open,
    open_like,
    open_to_change,
    open_above,
    save_target,
    draft,
    draft_in_turn,
    draft_like,
    create_to_replace,
    publish,
    copy_range,
    read_at,
    read_at_yielding,
    write_at,
    resize,
    reserve,
    truncate_and_reopen,
    size,
    stat_file,
    lock,
    is_locked,
    sync_parent,
    unlink,
    keep_open,
    free_space,
    close,
    real_path

  fn sync(edit self, file: OpenFile, whole: Bool) -> Disk.sync {
    if @note(file) is some(reason) { :failed(reason) } else { Disk.sync(file, whole) }
  }

  fn sync_yielding(edit self, file: OpenFile, whole: Bool) -> Disk.sync_yielding {
    if @note(file) is some(reason) { :failed(reason) } else { Disk.sync_yielding(file, whole) }
  }
}

fn FlushLog.note(edit self, file: OpenFile) -> FsError? {
  :ok(real) = FileInfo.real_path_of(file) else panic("it has a name")
  path = real.trim_prefix("/here/")
  @paths.push(path)
  if path == "archive" and @mid_flush.take() is some(change) {
    change.apply() catch e { panic("{e}") }
  }

  @failures.get(path)
}

fn MidFlush.apply(self) {
  here = io.Folder.open_to_edit(".")
  match self {
    :write_unstamped(path) => {
      file = here.open_to_write(path, create: false, durable: false)
      Fs.files[path][0] ^= 1
      file.close()
    }
    :replace(path, replacement) => for (from, to) in [(path, "gone"), (replacement, path)] {
      expect Fs.rename(here.handle.below(from), here.handle.below(to)) is :done
    }
  }
}

type Name = a | b
type Subfolder = List<Name> where it.size <= 3
type Kept = whole | cut | damaged | hard_link | nothing

// A card file has one of four contents, so that some share a copy.
data CardFile { contents: Int where 0 <= it <= 3, kept: Kept, folder: Subfolder }

// Puts each file on the card, and what's kept of it in the archive, where none of it is saved yet.
fn write_with_unsaved_copies(card: [CardFile]) {
  Fs.write_file("card/first", "no copy")
  io.make_folders("archive")
  for number, file in card { Fs.write_file("card/{number}", "photo {file.contents}") }
  for number, file in card {
    folder = "archive" + file.folder.map(name => "/{name.name}").join("")
    io.Folder.open_to_edit(".").make_folders(folder, durable: false)
    path = "{folder}/{number}"
    match file.kept {
      :whole => write_unsaved(path, "photo {file.contents}")
      :cut => write_unsaved(path, "photo")
      :damaged => write_unsaved(path, "photo ?")
      :hard_link => file_details.make_hard_link("card/{number}", system.any_path(path))
      :nothing => {}
    }
  }
}

// The copy's path, and that of each folder from its own up to the archive.
fn resting_on(copy_path: Str) -> List<Text> {
  names = "archive/{copy_path}".split('/').map(name => Text(name))
  List.filled_by(names.size, at => names[..names.size - at].join("/"))
}

fn held_copy(line: Line) -> Text? {
  if line.status is :held(path) { path } else { none }
}

test "what's held survives a power cut, and nothing else is flushed" (
  card: List<CardFile>,
  is_quick: Bool,
) {
  write_with_unsaved_copies(card)
  var log = FlushLog {}
  lines = with Disk = edit log { run("card", "archive", is_quick).lines }
  needed = Set.of(lines.filter_map(held_copy).flat_map(resting_on))
  expect log.paths.sorted() == needed.keys().sorted()

  cut_power()
  for line in lines {
    path = held_copy(line) else continue
    expect io.Folder.open_to_read("archive").read(path) == io.read("card/{line.path}")
  }
}

test "a flush that fails is a problem for just the files that rest on it" {
  for path in ["card/a", "card/a twin", "archive/d/e/x"] { Fs.write_file(path, "one") }
  for path in ["card/b", "archive/d/ee"] { Fs.write_file(path, "two") }
  for path in ["card/c", "archive/dd/z"] { Fs.write_file(path, "six") }
  copies = ["d/e/x", "d/e/x", "d/ee", "dd/z"]
  failing = each(Set.of(copies.flat_map(resting_on)).keys())
  reason = each(FsError.other, FsError.full, FsError.denied, FsError.missing)

  var log = FlushLog { failures: Map.of_pairs([(failing, reason)]) }
  expected = copies.map(path => if resting_on(path).has(failing) {
    Status.not_saved(path, reason)
  } else {
    Status.held(path)
  })

  with Disk = edit log { expect statuses() == expected }
  expect log.paths.count(path => path == failing) == 1
}

test "a copy counts where there's no such thing as a flush, and the rest is still flushed" {
  for path in ["card/a", "archive/d/x"] { Fs.write_file(path, "one") }
  way = resting_on("d/x")
  (reason, number) = each((FsError.invalid, 22), (FsError.unsupported, 95), (FsError.other, 38))
  FileInfo.take_cause.answer_next(unix.SystemError { number })

  var log = FlushLog { failures: Map.of_pairs([(each(way), reason)]) }
  with Disk = edit log { expect statuses() == [:held("d/x")] }
  expect log.paths == way
}

test "a copy isn't saved if its flush or its folder's is answered with read-only" {
  for path in ["card/a", "archive/d/x"] { Fs.write_file(path, "one") }
  var log = FlushLog { failures: Map.of_pairs([(each(resting_on("d/x")), :read_only)]) }
  with Disk = edit log { expect statuses() == [:not_saved("d/x", :read_only)] }
}

test "the card's own file isn't flushed, even if it was listed under two inode numbers" {
  Fs.write_file("card/a", "one")
  io.make_folders("archive")
  file_details.make_hard_link("card/a", "archive/x")
  var log = FlushLog {}
  with FileInfo = OddDisk { drift: 1000 } {
    with Disk = edit log { expect statuses() == [:link_only("x")] }
  }

  expect log.paths.is_empty()
}

test "a write during the flushing is found, with or without watches" {
  for path in ["card/a", "archive/x"] { Fs.write_file(path, "one") }
  Fs.max_watches = each(0, 2)
  var log = FlushLog { mid_flush: :write_unstamped(each("card/a", "archive/x")) }
  with Disk = edit log { expect statuses() is [:changed | :copy_changed("x")] }
}

test "a folder that's swapped in during the flushing is compared and flushed too" {
  Fs.files["card/a"] = [1]
  Fs.files["archive/d/x"] = [1]
  (byte, expected) = each((u8(1), Status.held("d/x")), (u8(2), Status.copy_changed("d/x")))
  Fs.files["other/x"] = [byte]

  var log = FlushLog { mid_flush: :replace("archive/d", "other") }
  with Disk = edit log { expect statuses() == [expected] }
  expect log.paths == resting_on("d/x") + resting_on("d/x")
}

test "a folder that's swapped in is flushed, even if it leads to the very same copy" {
  for path in ["card/a", "archive/d/x"] { Fs.write_file(path, "one") }
  io.make_folders("other")
  file_details.make_hard_link("archive/d/x", "other/x")

  var log = FlushLog { mid_flush: :replace("archive/d", "other") }
  with Disk = edit log { expect statuses() == [:held("d/x")] }
  expect log.paths == ["archive/d/x", "archive/d", "archive", "archive/d", "archive"]
}

// FAT ignores case, so both names open whichever file the card lists first.
test "a file that's hidden behind its namesake in another case is unreadable" {
  Fs.ignores_case = true
  for path in ["card/a.jpg", "archive/x"] { Fs.write_file(path, "one") }
  for names in ["A.JPG a.jpg", "x", "A.JPG a.jpg"] {
    Fs.list.answer_next(:ok(names.words().map(name => Text(name))))
  }

  hidden = Line { path: "A.JPG", status: :hidden }
  expect run("card", "archive", is_quick: false).lines
    == [Line { path: "a.jpg", status: :held("x") }, hidden, hidden]
}

test "namesakes in the archive are searched like any other files" {
  Fs.ignores_case = true
  for path in ["card/a", "archive/x"] { Fs.write_file(path, "one") }
  for names in ["a", "X x"] {
    Fs.list.answer_next(:ok(names.words().map(name => Text(name))))
  }

  outcome = run("card", "archive", is_quick: false)
  expect verdict.is_safe(outcome.lines) and outcome.not_searched.is_empty()
}

test "real hard links in one of the card's folders are each held" {
  for path in ["card/a.jpg", "archive/x"] { Fs.write_file(path, "one") }
  file_details.make_hard_link("card/a.jpg", "card/A.JPG")
  expect statuses() == [:held("x"), :held("x")]
}

fn statuses_ignoring(text: Str) -> List<Status> {
  run("card", "archive", is_quick: false, [patterns.parse(text)]).lines.map(line => line.status)
}

data Covered { contents: Contents, is_shot: Bool, is_covered: Bool }
type CoveredCard = List<Covered> where 1 <= it.size <= 8

test "matches the plain model, and ignores just the covered files that aren't shots" (
  card: CoveredCard,
  archive: List<Archived>,
) {
  var originals = List<List<u8>>(), rules = List<Pattern>()
  for number, file in card {
    originals.push(concat([if file.is_shot { "II" } else { "" }, bytes_of(file.contents)]))
    if file.is_covered { rules.push(patterns.parse("{number}")) }
  }

  model = write_trees(originals, archive)

  if card.all(file => file.is_covered and not file.is_shot) {
    expect run("card", "archive", is_quick: false, rules) fails Refusal.all_ignored
    return
  }

  lines = run("card", "archive", is_quick: false, rules).lines
  expect lines.size == card.size
  var has_every_copy = true
  for number, file in card {
    status = lines[number].status
    if file.is_covered and not file.is_shot {
      expect status == :ignored("{number}")
      continue
    }

    if status is :absent | :absent_shot { expect (status == :absent_shot) == file.is_covered }
    expect model.allows(
      if status == :absent_shot { :absent } else { status },
      number,
      originals[number],
    )
    if not model.files.values().has(originals[number]) { has_every_copy = false }
  }

  expect verdict.is_safe(lines) == has_every_copy
}

test "nothing in the archive is opened or flushed for an ignored file" {
  for path in ["card/a", "archive/x"] { Fs.write_file(path, "one") }
  Fs.write_file("card/log", "notes")
  Fs.write_file("archive/d/log", each("notes", "note", ""))
  var log = FlushLog {}
  outcome = with Disk = edit log {
    run("card", "archive", is_quick: false, [patterns.parse("log")])
  }

  expect outcome.lines.map(line => line.status) == [:held("x"), :ignored("log")]
  expect outcome.archive_files_opened == 1 and log.paths == resting_on("x")
}

test "a link to an ignored file isn't a copy of its twin" {
  for path in ["card/a", "card/log"] { Fs.write_file(path, "one") }
  io.make_folders("archive")
  file_details.make_hard_link("card/log", "archive/x")
  file_details.make_symlink("../card/log", "archive/y")
  expect statuses_ignoring("log") == [:absent, :ignored("log")]
}

test "an ignored file that's only renumbered is still ignored" {
  for path in ["card/a", "archive/x"] { Fs.write_file(path, "one") }
  Fs.write_file("card/log", "notes")
  with FileInfo = OddDisk { drift: 1000 } {
    expect statuses_ignoring("log") == [:held("x"), :ignored("log")]
  }
}

test "a write to an ignored file during the flushing is found, with or without watches" {
  for path in ["card/a", "archive/x"] { Fs.write_file(path, "one") }
  Fs.write_file("card/log", "notes")
  Fs.max_watches = each(0, 3)
  var log = FlushLog { mid_flush: :write_unstamped("card/log") }
  with Disk = edit log { expect statuses_ignoring("log") == [:held("x"), :changed] }
}

test "an ignored file isn't its twin's copy, even if it was listed under two inode numbers" {
  for path in ["card/a", "card/log"] { Fs.write_file(path, "one") }
  io.make_folders("archive")
  file_details.make_hard_link("card/log", "archive/x")
  var log = FlushLog {}
  with FileInfo = OddDisk { drift: 1000 } {
    with Disk = edit log {
      expect statuses_ignoring("log") == [:link_only("x"), :ignored("log")]
    }
  }

  expect log.paths.is_empty()
}

fn run_to_save(file: Path) -> Outcome {
  run("card", "archive", is_quick: false, report_place: saving.locate(file))
}

test "there's no verdict if the report would go on the card, whether or not that's safe" {
  Fs.write_file("card/d/a", "one")
  Fs.write_file("archive/x", each("one", "two"))
  for file in ["new", "d/new", "d/a"] {
    expect run_to_save(system.any_path("card/{file}")) fails CantSave { obstacle: :on_card, .. }
  }
}

test "a report doesn't displace the only copy of a file" {
  for path in ["card/a", "archive/x"] { Fs.write_file(path, "one") }
  if each(true, false) { Fs.write_file("card/b", "absent") }
  expect run_to_save("archive/x") fails CantSave { file: "archive/x", obstacle: :only_copy }
}

test "a report may displace a copy if there's another, even a hard link to it" {
  for path in ["card/a", "archive/a"] { Fs.write_file(path, "one") }
  if each(true, false) {
    Fs.write_file("archive/x", "one")
  } else {
    file_details.make_hard_link("archive/a", "archive/x")
  }

  expect run_to_save("archive/a").lines == [Line { path: "a", status: :held("x") }]
  expect run_to_save("archive/x").lines == [Line { path: "a", status: :held("a") }]
}

test "a check that's to be saved in the archive goes as if its file weren't there" (
  card: Card,
  archive: List<Archived>,
  at_file: Archived,
) {
  originals = card.map(contents => bytes_of(contents))
  model = write_trees(originals, archive)
  without = run("card", "archive", is_quick: false)

  var extra = Model {}
  extra.add("report", at_file, originals)
  bytes = extra.files.get("report") else {
    expect run_to_save("archive/report") fails CantSave { obstacle: :on_card, .. }
    return
  }

  if originals.has(bytes) and not model.files.values().has(bytes) {
    expect run_to_save("archive/report") fails CantSave { obstacle: :only_copy, .. }
  } else {
    expect run_to_save("archive/report") == without
  }
}

table FolderName | text: Text      | is_trash: Bool {
  desktop        | ".Trash-1000"   | true
  bare           | ".tRASH"        | true
  windows        | "$Recycle.Bin"  | true
  synology       | "#RECYCLE"      | true
  qnap           | "@Recycle"      | true
  plain          | "2027"          | false
  no_dot         | "Trash"         | false
  short          | ".Tras"         | false
  inner          | "x.Trash"       | false
  longer_bin     | "$RECYCLE.BIN2" | false
  longer_hash    | "#recycled"     | false
  longer_at      | "@Recycle "     | false
  long_s         | ".Traſh"        | false
}

type Way = List<FolderName> where it.size <= 3

test "a check goes as if the archive's trash folders were empty" (
  card: Card,
  archive: List<(Way, Archived)>,
  is_quick: Bool,
) {
  originals = card.map(contents => bytes_of(contents))
  var model = write_trees(originals, archive: [])
  here = io.Folder.open_to_edit(".")
  var trash = Set<Text>(), deleted = List<Text>()
  for number, (way, item) in archive {
    names = way.map(name => name.text)
    here.make_folders((["archive"] + names).join("/"))
    path = (names + ["x{number}"]).join("/")
    model.add(path, item, originals)
    if way.find_where(name => name.is_trash) is some(at) {
      trash.add(names[..at + 1].join("/"))
      deleted.push("archive/{path}")
    }
  }

  outcome = run("card", "archive", is_quick)
  expect outcome.not_searched
    == trash.keys().sorted().map(path => NotSearched { path, why: :trash })
  for path in deleted { here.remove(path) }
  expect outcome == run("card", "archive", is_quick)

  // Everything else is still searched.
  kept = archive.count(
    ((way, item)) => not way.any(name => name.is_trash)
      and item is not (:hard_link(_) | :symbolic_link(_))
  )
  expect outcome.archive_files == kept
}

// Pieces of the names that programs give to unfinished work.
table NamePiece | text: Text {
  dot           | "."
  tree          | ".partial-tree-of-"
  partial       | ".partial-"
  report        | "report.txt"
  other         | "x.jpg"
  hash          | ".0123456789abcdef"
  second        | "-2"
  saving        | ".saving~"
  temp          | ".tmp"
}

type NamePieces = List<NamePiece> where it.size <= 3

test "a copy beside the report is held as without it, unless a save would take it for its own" (
  start: NamePiece,
  middle: NamePieces,
) {
  name =
    ([start] + middle).map(piece => piece.text).join("") + each("x", ".0123456789abcdef.saving~")
  for path in ["card/a", "archive/{name}"] { Fs.write_file(path, "one") }
  without = run("card", "archive", is_quick: false)
  expect verdict.is_safe(without.lines)

  // A long name is cut short in its temporary file's, so any start of it is taken for it.
  if ["", "report.txt"].any(stem => name == ".{stem}.0123456789abcdef.saving~") {
    expect run_to_save("archive/report.txt") fails CantSave { obstacle: :only_copy_beside, .. }
    return
  }

  expect run_to_save("archive/report.txt") == without
  saving.locate("archive/report.txt").save("SAFE to wipe: 1 file held.\n")
  expect io.Folder.open_to_read("archive").read_text(name) == "one"
}
