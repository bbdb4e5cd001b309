// Keeps the report in the file that --save names.
import file_details
import file_trees
import io
import system { Disk, FsError, OpenFile }
import unix { Metadata }
import ./listing { Entry, Identity, Listing, Stamp }

// How much of a file is read at once, in the search for its last line.
const chunk_size = 65_536

const safe_mark = "SAFE to wipe: "
const unsafe_mark = "UNSAFE to wipe: "

pub type Obstacle = failed(FsError) | not_a_report | on_card | only_copy | only_copy_beside

// `file` is as the user named it.
pub data CantSave { file: Text, obstacle: Obstacle }

pub CantSave is Shown {
  fn text(self) -> LogLine {
    why: LogLine = match @obstacle {
      :failed(reason) => "{reason}"
      :not_a_report => "it isn't empty or an earlier report"
      :on_card => "it's on the card"
      :only_copy => "it's the only copy of a file on the card"
      :only_copy_beside =>
        "its temporary file's name is taken by the only copy of a file on the card"
    }

    "can't save the report to {quoted_line(@file)}: {why}"
  }
}

// Where a report will go: one name in one folder, however the user's path reaches them.
pub type Place {
  pub readonly given: Path,
  pub readonly path: Path,  // what `given` leads to, if it's a link
  folder: io.Folder,        // kept open, so that FAT doesn't renumber it
  folder_identity: Identity,
  name: Text,
}

// An archive file that's left out of the search, and the refusal if it's a card file's only copy.
pub data Displaced { entry: Entry, if_only_copy: CantSave }

// Fails unless the folder is there, and the name is free or is a regular file's.
pub fn locate(given: Path) -> Place fails CantSave {
  place_of(given) catch e {
    fail CantSave { file: given.display(), obstacle: :failed(e.reason) }
  }
}

fn place_of(given: Path) -> Place fails io.Error {
  path = file_details.resolve_link(given)
  kind = file_details.metadata(path, follow: false)?.kind else :file
  if kind != :file {
    fail io.error(path, if kind == :folder { :is_folder } else { :not_file })
  }

  if path.display().ends_with("/") { fail io.error(path, :invalid) }
  name = path.name() else fail io.error(path, :invalid)
  folder = io.Folder.open_to_read(folder_of(path))
  folder_identity = listing.look_up(folder, "").identity
  Place { given, path, folder, folder_identity, name: name.text() }
}

fn Place.blocked_by(self, obstacle: Obstacle) -> CantSave {
  CantSave { file: @given.display(), obstacle }
}

// Describes the file that's there now.
fn Place.occupant(self) -> Entry? fails CantSave {
  listing.look_up(@folder, @name) catch e {
    if e.reason != :missing { fail @blocked_by(:failed(e.reason)) }
    none
  }
}

pub fn Place.check_off_card(self, card_path: Path, on_card: Set<Identity>) fails CantSave {
  if @is_on_card(card_path, on_card) { fail @blocked_by(:on_card) }
}

// The identities see through a second mount or a hard link. The path covers a part of the card that
// couldn't be listed.
fn Place.is_on_card(self, card_path: Path, on_card: Set<Identity>) -> Bool fails CantSave {
  if on_card.has(@folder_identity) { return true }
  if @occupant() is some(file) and on_card.has(file.identity) { return true }
  is_within(folder_of(@path), card_path) catch e { fail @blocked_by(:failed(e.reason)) }
}

// The library's own would need the limits to let the program edit the card.
fn is_within(folder: Path, top: Path) -> Bool fails io.Error {
  "{io.real_path(folder)}/".starts_with("{io.real_path(top).trim_suffix("/")}/")
}

fn folder_of(path: Path) -> Path { path.parent() else "." }

// If this is the name of a save's temporary file, returns that of the file that was being saved,
// or the start of a long one. The library's test alone takes in other kinds of unfinished work.
fn name_being_saved(name: Str) -> Str? {
  if not file_trees.is_unfinished(name) { return none }
  (try name.strip_prefix(".")?.strip_suffix(".saving~")).cut_last('.').0
}

// What a file in the place's folder may be to a save.
table Role  | if_only_copy: Obstacle {
  report    | :only_copy         // the file that it replaces
  respelled | :only_copy         // the same, listed in another case by a disk that ignores case
  temporary | :only_copy_beside  // one that it may take for its own temporary file, and remove
  leftover  | :only_copy_beside  // the temporary file of another file's save, which it leaves
}

// Returns the files in `archive` that are left out of the search: the one in this place, and any
// that an unfinished save has left beside it.
pub fn Place.displaced_in(self, archive: Listing, originals: [Entry]) -> List<Displaced>
    fails CantSave {
  homes = archive.entries.filter(entry => entry.identity == @folder_identity)
  siblings = archive.entries.filter(
    entry => entry.is_file() and homes.any(home => home.path == entry.folder())
  )

  is_listed = siblings.any(entry => entry.name() == @name)
  unlisted = if is_listed { none } else { @occupant()?.stamp }
  siblings.filter_map(entry => {
    role = try @role_of(entry, unlisted)

    // A leftover outlasts the save, so it's searched if it could be a good copy.
    if role == :leftover and originals.any(original => original.stamp.size == entry.stamp.size) {
      return none
    }

    Displaced { entry, if_only_copy: @blocked_by(role.if_only_copy) }
  })
}

// This goes by name, since a hard link outlasts a save. But if the file in this place wasn't listed
// under the user's spelling, it has to be known by its stamp, which is `unlisted`.
fn Place.role_of(self, sibling: Entry, unlisted: Stamp?) -> Role? {
  if sibling.name() == @name { return :report }

  has_its_stamp = sibling.stamp == unlisted
  saved = name_being_saved(sibling.name()) else {
    return if has_its_stamp { :respelled } else { none }
  }

  has_its_name = @name.lower_ascii().starts_with(saved.lower_ascii())
  if has_its_name or has_its_stamp { :temporary } else { :leftover }
}

// One of its lines begins as a verdict does, and nothing follows that line but its newline.
pub spec fn is_empty_or_report(contents: [u8]) -> Bool {
  contents.is_empty() or any at in 0..contents.size {
    (at == 0 or contents[at - 1] == '\n')
      and not contents[at..contents.size - 1].has('\n')
      and (contents[at..].starts_with("SAFE to wipe: ")
        or contents[at..].starts_with("UNSAFE to wipe: "))
  }
}

// What a save is about to replace. Both fields are none if there's no file.
pub type Backup { bytes: List<u8>?, metadata: Metadata? }
  claim if @bytes is some(contents) { is_empty_or_report(contents) }

fn may_replace(contents: [u8]) -> Bool {
  claim result == is_empty_or_report(contents)

  if contents.is_empty() { return true }
  newline = contents[..contents.size - 1].find_last('\n') else -1
  is_verdict(contents[newline + 1..])
}

fn is_verdict(line: [u8]) -> Bool { line.starts_with(safe_mark) or line.starts_with(unsafe_mark) }

// The same test, for a file that may be far too large for memory.
fn may_replace_file(file: io.File) -> Bool fails io.Error {
  claim never uses files except [files.read]
  claim every contents: List<u8> {
    if succeeds and io.holds(file.name, contents) { result == is_empty_or_report(contents) }
  }

  size = file.size()
  if size == 0 { return true }

  var line_start = size - 1
  while line_start > 0 {
    invariant 0 <= line_start < size
    invariant every contents: List<u8> {
      if io.holds(file.name, contents) { not contents[line_start..size - 1].has('\n') }
    }

    from = max(line_start - chunk_size, 0)
    chunk = file.read_exact(from, line_start - from) else fail file.error(:changed)
    newline = chunk.find_last('\n')
    line_start = from + (newline else -1) + 1
    if newline is not none { break }
  }

  count = min(unsafe_mark.size, size - line_start)
  is_verdict(file.read_exact(line_start, count) else fail file.error(:changed))
}

// Opens the file that's there now, and fails unless it's empty or a report. Unlike a read by path,
// this doesn't wait for a pipe.
pub fn Place.open_replaceable(self) -> io.File? fails CantSave {
  {
    file = @folder.open(@name) catch io.Error { reason: :missing, .. } { return none }
    if not may_replace_file(file) { fail @blocked_by(:not_a_report) }
    file
  } catch io.Error(e) {
    is_other_kind = e.reason is :is_folder | :not_file | :link
    fail @blocked_by(if is_other_kind { :not_a_report } else { :failed(e.reason) })
  }
}

fn Place.read_replaceable(self) -> Backup fails CantSave {
  claim if succeeds and result.bytes is none {
    io.Folder.open(@folder, @name) failed io.Error { reason: :missing, .. }
  }

  claim if succeeds and result.bytes is some(contents) {
    any io.Folder.open(folder, name) returned opened {
      folder == @folder
        and name == @name
        and any io.File.read_all(asked, _) returned got { asked == opened and got == contents }
    }
  }

  file = @open_replaceable() else return Backup { bytes: none, metadata: none }
  (metadata, bytes) = (file_details.metadata_of(file), file.read_all()) catch e {
    fail @blocked_by(:failed(e.reason))
  }

  // It may have been written since it was opened.
  if not may_replace(bytes) { fail @blocked_by(:not_a_report) }
  Backup { bytes, metadata }
}

pub fn Place.back_up(self) -> Backup fails CantSave {
  backup = @read_replaceable()
  @check_path()
  backup
}

// The check kept clear of this place, and of no other that the path may lead to by now.
fn Place.check_path(self) fails CantSave {
  now = locate(@given)
  if now.path.display() != @path.display() or now.folder_identity != @folder_identity {
    fail @blocked_by(:failed(:changed))
  }
}

// A save flushes its temporary file, which may take seconds, and then publishes it by a rename.
// This takes a last look at the place between the two. The library's `replace_if_unchanged` isn't
// used, since it can wait forever: for a pipe, or for what a kill left on a disk with no locks.
//
// stet warns that the forwarded calls may be over the limits. They're only those of `io.save`.
type LastLook { place: read Place }

LastLook is Disk {
  forward open,
    open_like,
    open_to_change,
    open_above,
    save_target,
    draft,
    draft_in_turn,
    draft_like,
    create_to_replace,
    copy_range,
    read_at,
    read_at_yielding,
    write_at,
    resize,
    reserve,
    truncate_and_reopen,
    size,
    stat_file,
    lock,
    is_locked,
    sync,
    sync_yielding,
    sync_parent,
    unlink,
    keep_open,
    free_space,
    close,
    real_path

  fn publish(self, draft: OpenFile, even_if_canceled: Bool, stays_open: Bool) -> Disk.publish {
    {
      @place.check_path()
      _ = @place.open_replaceable()
    } catch refusal {
      return :failed(if refusal.obstacle is :failed(reason) { reason } else { :changed })
    }

    Disk.publish(draft, even_if_canceled, stays_open)
  }
}

// Replaces the file in one step, and flushes it. It may have been replaced even if this fails.
pub fn Place.save(self, contents: [u8]) fails CantSave {
  last_look = LastLook { place: self }

  // allow(bypassed-provider): it only has to see the rename.
  with Disk = last_look {
    io.save(@path, contents) catch e { fail @blocked_by(:failed(e.reason)) }
  }
}

// Undoes a save of `report`, unless it never took effect, or another has come since.
pub fn Place.put_back(self, backup: Backup, report: Str) fails CantSave | io.Error {
  saved = @read_replaceable() catch CantSave { obstacle: :not_a_report, .. } { return }
  now = saved.bytes else return
  if now != report.bytes { return }

  @check_path()
  bytes = backup.bytes else return io.remove(@path)
  if bytes != now { @save(bytes) }

  // A report has no date in it, so the file's is the only one.
  if backup.metadata is some(was) { file_details.set_times(@path, was.modified, was.accessed) }
}
