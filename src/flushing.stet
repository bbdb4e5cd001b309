// Flushes copies to their disk, with the folders that lead to them. A copy that's only in memory
// reads back like any other, and is lost if the power fails.
import file_details
import io
import system { Disk, FsError, OpenFile }
import unix { FileInfo }
import ./listing { Identity }

// ENOSYS, which FsError has no case for.
const not_implemented = 38

// The paths are relative to the archive, whose own is empty.
pub type Flushes {
  copies: Set<Text> = Set(),
  identities: Map<Text, Identity> = Map(),  // of what was at each path when it was flushed
  pub readonly failures: Map<Text, FsError> = Map(),
}

pub fn Flushes.new() -> Flushes { Flushes {} }

// Flushes each of `copies`, and each folder from its own up to `archive`, once.
pub fn flush(archive: io.Folder, copies: [Text]) -> Flushes {
  var flushes = Flushes { copies: Set.of(copies) }
  flushes.flush_ways_to(archive, copies)
  flushes
}

// Flushes whatever has taken the place of something that was flushed, and the folders above it,
// which have its name. A new inode doesn't prevent safe, since FAT renumbers what hasn't changed.
pub fn Flushes.flush_replaced(edit self, archive: io.Folder) {
  var replaced = List<Text>()
  for path, identity in @identities {
    now = listing.look_up(archive, path) catch e {
      _ = @failures.get_or_insert(path, e.reason)
      continue
    }

    if now.identity != identity { replaced.push(path) }
  }

  @flush_ways_to(archive, replaced)
}

// Returns the copies that rest on a flush that failed, each with the nearest such failure.
pub fn Flushes.unsaved(self) -> Map<Text, FsError> {
  var unsaved = Map<Text, FsError>()
  for copy_path in @copies {
    for path in way_to(copy_path) {
      if @failures.get(path) is some(reason) { _ = unsaved.get_or_insert(copy_path, reason) }
    }
  }

  unsaved
}

// Returns `path`, and each folder from its own up to the archive.
fn way_to(path: Str) -> List<Text> {
  var way: List<Text> = [path]
  for at in reverse 0..path.size {
    if path[at] == '/' { way.push(path[..at]) }
  }

  way + [""]
}

fn Flushes.flush_ways_to(edit self, archive: io.Folder, paths: [Text]) {
  var due = Set<Text>()
  for path in paths { due.extend(way_to(path)) }
  for path in due {
    @flush_one(archive, path) catch e { _ = @failures.get_or_insert(path, e.reason) }
  }
}

// The library's flush by name isn't used, since it does nothing if the name has gone.
fn Flushes.flush_one(edit self, archive: io.Folder, path: Str) fails io.Error {
  handle = if @copies.has(path) {
    archive.open(path).into_handle()
  } else {
    open_folder(archive, path)
  }

  @identities[path] = Identity.of(file_details.metadata_of(handle))
  :failed(reason) = Disk.sync(handle, whole: true) else return

  // A file system that has no such operation usually calls it invalid.
  is_excused = reason is :read_only | :unsupported | :invalid
    or (reason == :other and FileInfo.take_cause(reason)?.number == not_implemented)

  // This only repeats the failure, which dropping the handle would do on standard error.
  _ = Disk.close(handle)
  if not is_excused { fail archive.error(path, reason) }
}

// The archive itself gets a new handle too, since a flush that fails spoils the one it's given.
fn open_folder(archive: io.Folder, path: Str) -> OpenFile fails io.Error {
  if not path.is_empty() { return archive.subfolder(path).into_handle() }

  match take Disk.open(archive.handle.below([]), :read, :default) {
    :ok(handle) => handle
    :failed(reason) => fail archive.error(path, reason)
  }
}
