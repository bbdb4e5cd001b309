// Keeps the report in the file that --save names.
import file_changes
import file_details
import file_trees
import io
import system { FsError }
import unix { Metadata }
import ./listing { Entry, Identity, Listing }

pub type Obstacle = failed(FsError) | on_card | only_copy

// `file` is as the user named it.
pub data CantSave { file: Text, obstacle: Obstacle }

pub CantSave is Shown {
  fn text(self) -> LogLine {
    why: LogLine = match @obstacle {
      :failed(reason) => "{reason}"
      :on_card => "it's on the card"
      :only_copy => "it's the only copy of a file on the card"
    }

    "can't save the report to {quoted_line(@file)}: {why}"
  }
}

// Where a report will go: one name in one folder, however the user's path reaches them.
pub type Place {
  pub readonly given: Path,
  pub readonly path: Path,  // what `given` leads to, if it's a link
  folder: io.Folder,        // kept open, so that FAT doesn't renumber it
  folder_identity: Identity,
  name: Text,
}

// Fails unless the folder is there, and the name is free or is a regular file's.
pub fn locate(given: Path) -> Place fails CantSave {
  place_of(given) catch e {
    fail CantSave { file: given.display(), obstacle: :failed(e.reason) }
  }
}

fn place_of(given: Path) -> Place fails io.Error {
  path = file_details.resolve_link(given)
  kind = file_details.metadata(path, follow: false)?.kind else :file
  if kind != :file {
    fail io.error(path, if kind == :folder { :is_folder } else { :not_file })
  }

  if path.display().ends_with("/") { fail io.error(path, :invalid) }
  name = path.name() else fail io.error(path, :invalid)
  folder = io.Folder.open_to_read(folder_of(path))
  folder_identity = listing.look_up(folder, "").identity
  Place { given, path, folder, folder_identity, name: name.text() }
}

pub fn Place.blocked_by(self, obstacle: Obstacle) -> CantSave {
  CantSave { file: @given.display(), obstacle }
}

// Describes the file that's there now.
fn Place.occupant(self) -> Entry? fails CantSave {
  listing.look_up(@folder, @name) catch e {
    if e.reason != :missing { fail @blocked_by(:failed(e.reason)) }
    none
  }
}

// The identities see through a second mount or a hard link. The path covers a part of the card that
// couldn't be listed.
pub fn Place.is_on_card(self, card_path: Path, on_card: Set<Identity>) -> Bool fails CantSave {
  if on_card.has(@folder_identity) { return true }
  if @occupant() is some(file) and on_card.has(file.identity) { return true }
  is_within(folder_of(@path), card_path) catch e { fail @blocked_by(:failed(e.reason)) }
}

// The library's own would need the limits to let the program edit the card.
fn is_within(folder: Path, top: Path) -> Bool fails io.Error {
  "{io.real_path(folder)}/".starts_with("{io.real_path(top).trim_suffix("/")}/")
}

fn folder_of(path: Path) -> Path { path.parent() else "." }

// Returns the files in `archive` that a save may do away with: the one in this place, and any that
// an unfinished save has left beside it. This goes by name, since a hard link outlasts a save.
pub fn Place.displaced_in(self, archive: Listing) -> List<Entry> fails CantSave {
  homes = archive.entries.filter(entry => entry.identity == @folder_identity)
  siblings = archive.entries.filter(
    entry => entry.is_file() and homes.any(home => home.path == entry.folder())
  )

  // A disk that ignores case may list the file under another spelling.
  stamp = if siblings.any(entry => entry.name() == @name) { none } else { @occupant()?.stamp }
  siblings.filter(
    entry => entry.name() == @name or entry.stamp == stamp or file_trees.is_unfinished(entry.name())
  )
}

// One of its lines begins as a verdict does, and nothing follows that line but its newline.
pub spec fn is_empty_or_report(contents: [u8]) -> Bool {
  contents.is_empty() or any at in 0..contents.size {
    (at == 0 or contents[at - 1] == '\n')
      and not contents[at..contents.size - 1].has('\n')
      and (contents[at..].starts_with("SAFE to wipe: ")
        or contents[at..].starts_with("UNSAFE to wipe: "))
  }
}

// What a save is about to replace. Both fields are none if there's no file.
pub type Backup { bytes: List<u8>?, metadata: Metadata? }
  claim if @bytes is some(contents) { is_empty_or_report(contents) }

pub fn Place.back_up(self) -> Backup fails CantSave {
  backup = {
    metadata = file_details.metadata(@path, follow: false)
    Backup { bytes: file_changes.snapshot(@path).bytes, metadata }
  } catch e {
    fail @blocked_by(:failed(e.reason))
  }

  // The check kept clear of this place, and of no other that the path may lead to by now. This
  // comes last, to be as close to the save as it can.
  now = locate(@given)
  if now.path.display() != @path.display() or now.folder_identity != @folder_identity {
    fail @blocked_by(:failed(:changed))
  }

  backup
}

// Replaces the file in one step, and flushes it. It may have been replaced even if this fails.
pub fn Place.save(self, report: Str) fails CantSave {
  io.save(@path, report) catch e { fail @blocked_by(:failed(e.reason)) }
}

// Undoes a save of `report`, unless it never took effect, or another has come since.
pub fn Place.put_back(self, backup: Backup, report: Str) fails io.Error {
  now = file_changes.snapshot(@path).bytes else return
  if now != report.bytes { return }

  bytes = backup.bytes else return io.remove(@path)
  if bytes != now { io.save(@path, bytes) }

  // A report has no date in it, so the file's is the only one.
  if backup.metadata is some(was) { file_details.set_times(@path, was.modified, was.accessed) }
}
