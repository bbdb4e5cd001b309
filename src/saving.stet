// Keeps the report in the file that --save names.
import file_details
import file_trees
import io
import system { Disk, FsError, OpenFile }
import unix { Metadata }
import ./listing { Entry, Identity, Listing, Stamp }
import ./verdict { safe_mark, unsafe_mark }

// How much of a file is read at once, in the search for its last line.
const chunk_size = 65_536

pub type Obstacle = failed(FsError) | not_a_report | on_card | only_copy | only_copy_beside

// `file` is as the user named it.
pub data CantSave { file: Text, obstacle: Obstacle }

pub CantSave is Shown {
  fn text(self) -> LogLine {
    why: LogLine = match @obstacle {
      :failed(reason) => "{reason}"
      :not_a_report => "it isn't empty or an earlier report"
      :on_card => "it's on the card"
      :only_copy => "it's the only copy of a file on the card"
      :only_copy_beside =>
        "its temporary file's name is taken by the only copy of a file on the card"
    }

    "can't save the report to {quoted_line(@file)}: {why}"
  }
}

// Where a report will go: one name in one folder, however the user's path reaches them.
pub type Place {
  pub readonly given: Path,
  pub readonly path: Path,  // what `given` leads to, if it's a link
  folder: io.Folder,        // kept open, so that FAT doesn't renumber it
  folder_identity: Identity,
  name: Text,
}

// An archive file that's left out of the search, and the refusal if it's a card file's only copy.
pub data Displaced { entry: Entry, if_only_copy: CantSave }

// Fails unless the folder is there, and the name is free or is a regular file's.
pub fn locate(given: Path) -> Place fails CantSave {
  place_of(given) catch e {
    fail CantSave { file: given.display(), obstacle: :failed(e.reason) }
  }
}

fn place_of(given: Path) -> Place fails io.Error {
  path = file_details.resolve_link(given)
  kind = file_details.metadata(path, follow: false)?.kind else :file
  if kind != :file {
    fail io.error(path, if kind == :folder { :is_folder } else { :not_file })
  }

  if path.display().ends_with("/") { fail io.error(path, :invalid) }
  name = path.name() else fail io.error(path, :invalid)
  folder = io.Folder.open_to_read(folder_of(path))
  folder_identity = listing.look_up(folder, "").identity
  Place { given, path, folder, folder_identity, name: name.text() }
}

fn Place.blocked_by(self, obstacle: Obstacle) -> CantSave {
  CantSave { file: @given.display(), obstacle }
}

// Describes the file that's there now.
fn Place.occupant(self) -> Entry? fails CantSave {
  listing.look_up(@folder, @name) catch e {
    if e.reason != :missing { fail @blocked_by(:failed(e.reason)) }
    none
  }
}

pub fn Place.check_off_card(self, card_path: Path, on_card: Set<Identity>) fails CantSave {
  if @is_on_card(card_path, on_card) { fail @blocked_by(:on_card) }
}

// The identities see through a second mount or a hard link. The path covers a part of the card that
// couldn't be listed.
fn Place.is_on_card(self, card_path: Path, on_card: Set<Identity>) -> Bool fails CantSave {
  if on_card.has(@folder_identity) { return true }
  if @occupant() is some(file) and on_card.has(file.identity) { return true }
  is_within(folder_of(@path), card_path) catch e { fail @blocked_by(:failed(e.reason)) }
}

// The library's own would need the limits to let the program edit the card.
fn is_within(folder: Path, top: Path) -> Bool fails io.Error {
  "{io.real_path(folder)}/".starts_with("{io.real_path(top).trim_suffix("/")}/")
}

fn folder_of(path: Path) -> Path { path.parent() else "." }

// If this is the name of a save's temporary file, returns that of the file that was being saved,
// or the start of a long one. The library's test alone takes in other kinds of unfinished work.
fn name_being_saved(name: Str) -> Str? {
  if not file_trees.is_unfinished(name) { return none }
  (try name.strip_prefix(".")?.strip_suffix(".saving~")).cut_last('.').0
}

// What a file in the place's folder may be to a save.
table Role  | if_only_copy: Obstacle {
  report    | :only_copy         // the file that it replaces
  respelled | :only_copy         // the same, listed in another case by a disk that ignores case
  temporary | :only_copy_beside  // one that it may take for its own temporary file, and remove
  leftover  | :only_copy_beside  // the temporary file of another file's save, which it leaves
}

// Returns the files in `archive` that are left out of the search: the one in this place, and any
// that an unfinished save has left beside it.
pub fn Place.displaced_in(self, archive: Listing, originals: [Entry]) -> List<Displaced>
    fails CantSave {
  homes = archive.entries.filter(entry => entry.identity == @folder_identity)
  siblings = archive.entries.filter(
    entry => entry.is_file() and homes.any(home => home.path == entry.folder())
  )

  is_listed = siblings.any(entry => entry.name() == @name)
  unlisted = if is_listed { none } else { @occupant()?.stamp }
  siblings.filter_map(entry => {
    role = try @role_of(entry, unlisted)

    // A leftover outlasts the save, so it's searched if it could be a good copy.
    if role == :leftover and originals.any(original => original.stamp.size == entry.stamp.size) {
      return none
    }

    Displaced { entry, if_only_copy: @blocked_by(role.if_only_copy) }
  })
}

// This goes by name, since a hard link outlasts a save. But if the file in this place wasn't listed
// under the user's spelling, it has to be known by its stamp, which is `unlisted`.
fn Place.role_of(self, sibling: Entry, unlisted: Stamp?) -> Role? {
  if sibling.name() == @name { return :report }

  has_its_stamp = sibling.stamp == unlisted
  saved = name_being_saved(sibling.name()) else {
    return if has_its_stamp { :respelled } else { none }
  }

  has_its_name = @name.lower_ascii().starts_with(saved.lower_ascii())
  if has_its_name or has_its_stamp { :temporary } else { :leftover }
}

// One of its lines begins as a verdict does, and nothing follows that line but its newline.
pub spec fn is_empty_or_report(contents: [u8]) -> Bool {
  contents.is_empty() or any at in 0..contents.size {
    (at == 0 or contents[at - 1] == '\n')
      and not contents[at..contents.size - 1].has('\n')
      and (contents[at..].starts_with("SAFE to wipe: ")
        or contents[at..].starts_with("UNSAFE to wipe: "))
  }
}

// What a save is about to replace.
pub type Backup { bytes: List<u8>, metadata: Metadata }
  claim is_empty_or_report(@bytes)

// A file's contents, which may be far too large for memory.
type Contents = on_disk(read io.File) | in_memory([u8])

spec fn Contents.are(self, bytes: [u8]) -> Bool {
  match self {
    :on_disk(file) => io.holds(file.name, bytes)
    :in_memory(kept) => kept == bytes
  }
}

fn Contents.size(self) -> Size fails io.Error {
  match self {
    :on_disk(file) => file.size()
    :in_memory(bytes) => bytes.size
  }
}

fn Contents.read(self, at: Size, count: Size) -> List<u8> fails io.Error {
  match self {
    :on_disk(file) => file.read_exact(at, count) else fail file.error(:changed)
    :in_memory(bytes) => bytes[at..at + count]
  }
}

// Reads back from the end, a chunk at a time, only as far as the start of the last line.
fn may_replace(contents: Contents) -> Bool fails io.Error {
  claim never uses files except [files.read]
  claim every bytes: List<u8> {
    if succeeds and contents.are(bytes) { result == is_empty_or_report(bytes) }
  }

  // The same, in the form that a Backup needs.
  claim if succeeds and contents is :in_memory(bytes) { result == is_empty_or_report(bytes) }

  size = contents.size()
  if size == 0 { return true }

  var line_start = size - 1
  while line_start > 0 {
    invariant 0 <= line_start < size
    invariant every bytes: List<u8> {
      if contents.are(bytes) { not bytes[line_start..size - 1].has('\n') }
    }

    from = max(line_start - chunk_size, 0)
    newline = contents.read(from, line_start - from).find_last('\n')
    line_start = from + (newline else -1) + 1
    if newline is not none { break }
  }

  start = contents.read(line_start, min(unsafe_mark.size, size - line_start))
  start.starts_with(safe_mark) or start.starts_with(unsafe_mark)
}

// Fails unless the file that's there now is empty or a report, or there's none.
pub fn Place.check_replaceable(self) fails CantSave { _ = @open_replaceable() }

// Unlike a read by path, this doesn't wait for a pipe.
fn Place.open_replaceable(self) -> io.File? fails CantSave {
  {
    file = @folder.open(@name) catch io.Error { reason: :missing, .. } { return none }
    if not may_replace(:on_disk(file)) { fail @blocked_by(:not_a_report) }
    file
  } catch io.Error(e) {
    is_other_kind = e.reason is :is_folder | :not_file | :link
    fail @blocked_by(if is_other_kind { :not_a_report } else { :failed(e.reason) })
  }
}

fn Place.read_replaceable(self) -> Backup? fails CantSave {
  claim if succeeds and result is none {
    io.Folder.open(@folder, @name) failed io.Error { reason: :missing, .. }
  }

  claim if succeeds and result is some(backup) {
    any io.Folder.open(folder, name) returned opened {
      folder == @folder
        and name == @name
        and any io.File.read_all(asked, _) returned got { asked == opened and got == backup.bytes }
    }
  }

  file = try @open_replaceable()
  {
    (metadata, bytes) = (file_details.metadata_of(file), file.read_all())

    // It may have been written since it was opened.
    if not may_replace(:in_memory(bytes)) { fail @blocked_by(:not_a_report) }
    Backup { bytes, metadata }
  } catch io.Error(e) {
    fail @blocked_by(:failed(e.reason))
  }
}

// Returns none if there's no file.
pub fn Place.back_up(self) -> Backup? fails CantSave {
  backup = @read_replaceable()
  @check_path()
  backup
}

// The check kept clear of this place, and of no other that the path may lead to by now.
fn Place.check_path(self) fails CantSave {
  now = locate(@given)
  if now.path.display() != @path.display() or now.folder_identity != @folder_identity {
    fail @blocked_by(:failed(:changed))
  }
}

// A save flushes its temporary file, which may take seconds, and then publishes it by a rename.
// This takes a last look at the place between the two. The library's `replace_if_unchanged` isn't
// used, since it can wait forever: for a pipe, or for what a kill left on a disk with no locks.
//
// stet warns that the forwarded calls may be over the limits. They're only those of `io.save`.
type LastLook { place: read Place }

LastLook is Disk {
  forward open,
    open_like,
    open_to_change,
    open_above,
    save_target,
    draft,
    draft_in_turn,
    draft_like,
    create_to_replace,
    copy_range,
    read_at,
    read_at_yielding,
    write_at,
    resize,
    reserve,
    truncate_and_reopen,
    size,
    stat_file,
    lock,
    is_locked,
    sync,
    sync_yielding,
    sync_parent,
    unlink,
    keep_open,
    free_space,
    close,
    real_path

  fn publish(self, draft: OpenFile, even_if_canceled: Bool, stays_open: Bool) -> Disk.publish {
    {
      @place.check_path()
      @place.check_replaceable()
    } catch refusal {
      return :failed(if refusal.obstacle is :failed(reason) { reason } else { :changed })
    }

    Disk.publish(draft, even_if_canceled, stays_open)
  }
}

// Replaces the file in one step, and flushes it. It may have been replaced even if this fails.
pub fn Place.save(self, contents: [u8]) fails CantSave {
  last_look = LastLook { place: self }

  // allow(bypassed-provider): it only has to see the rename.
  with Disk = last_look {
    io.save(@path, contents) catch e { fail @blocked_by(:failed(e.reason)) }
  }
}

// Undoes a save of `report`, unless it never took effect, or another has come since.
pub fn Place.put_back(self, backup: Backup?, report: Str) fails CantSave | io.Error {
  saved = @read_replaceable() catch CantSave { obstacle: :not_a_report, .. } { return }
  now = saved else return
  if now.bytes != report.bytes { return }

  @check_path()
  was = backup else return io.remove(@path)
  if was.bytes != now.bytes { @save(was.bytes) }

  // A report has no date in it, so the file's is the only one.
  file_details.set_times(@path, was.metadata.modified, was.metadata.accessed)
}
