// Flushes copies to their disk, with the folders that lead to them. A copy that's only in memory
// reads back like any other, and is lost if the power fails.
import file_details
import io
import system { Disk, FsError, OpenFile }
import unix { FileInfo }
import ./listing { Identity }

// EINVAL, ENOSYS and EOPNOTSUPP, which are how a file system says that it has no flush. FsError
// gives each of them the same case as real failures.
const no_such_operation: [Int] = [22, 38, 95]

// The paths are relative to the archive, whose own is empty.
pub type Flushes {
  copies: Set<Text> = Set(),
  identities: Map<Text, Identity> = Map(),  // of what was at each path when it was flushed
  failures: Map<Text, FsError> = Map(),
}

spec fn was_opened(handle: OpenFile, archive: io.Folder, path: Str) -> Bool {
  any open(asked, asked_path, _) returned opened {
    asked == archive and asked_path == path and opened == handle
  }
}

// What's at `path` was flushed, or Linux said that its file system has no such operation.
spec fn was_flushed(archive: io.Folder, path: Str) -> Bool {
  any Disk.sync(handle, _) returned answer {
    was_opened(handle, archive, path) and match answer {
      :done => true
      :failed(reason) => any FileInfo.take_cause(asked) returned some(cause) {
        asked == reason and cause.number is 22 | 38 | 95
      }
    }
  }
}

// `step` is the copy itself, or a folder from its own up to the archive.
spec fn leads_to(step: [u8], copy_path: [u8]) -> Bool {
  step.is_empty() or step == copy_path or copy_path.starts_with(step + ['/'])
}

pub spec fn was_saved(archive: io.Folder, copy_path: Str) -> Bool {
  every step: Text {
    not leads_to(step.bytes, copy_path.bytes) or was_flushed(archive, step)
  }
}

// Each step on the way to the copy was flushed, or has a failure on record.
pub spec fn Flushes.accounts_for(self, archive: io.Folder, copy_path: Str) -> Bool {
  @copies.has(copy_path) and every step: Text {
    not leads_to(step.bytes, copy_path.bytes) or @failures.has(step) or was_flushed(archive, step)
  }
}

pub spec fn Flushes.extends(self, earlier: Flushes) -> Bool {
  identical(@copies, earlier.copies)
    and every path: Text { @failures.has(path) or not earlier.failures.has(path) }
}

// Flushes each of `copies`, and each folder from its own up to `archive`, once.
pub fn flush(archive: io.Folder, copies: [Text]) -> Flushes {
  claim every copy_path in copies { result.accounts_for(archive, copy_path) }

  var flushes = Flushes { copies: Set.of(copies) }
  flushes.flush_ways_to(archive, copies)
  flushes
}

// Flushes whatever has taken the place of something that was flushed, and the folders above it,
// which have its name. A new inode doesn't prevent safe, since FAT renumbers what hasn't changed.
pub fn Flushes.flush_replaced(edit self, archive: io.Folder) {
  claim @extends(old self)

  var replaced = List<Text>()
  for path, identity in @identities {
    now = listing.look_up(archive, path) catch e {
      _ = @failures.get_or_insert(path, e.reason)
      continue
    }

    if now.identity != identity { replaced.push(path) }
  }

  @flush_ways_to(archive, replaced)
}

// Returns the copies that rest on a flush that failed, each with the nearest such failure.
pub fn Flushes.unsaved(self) -> Map<Text, FsError> {
  claim every copy_path in @copies {
    result.has(copy_path) or every step: Text {
      not leads_to(step.bytes, copy_path.bytes) or not @failures.has(step)
    }
  }

  var unsaved = Map<Text, FsError>()
  for copy_path in @copies {
    if @failure_on_way_to(copy_path) is some(reason) { unsaved[copy_path] = reason }
  }

  unsaved
}

fn Flushes.failure_on_way_to(self, copy_path: Str) -> FsError? {
  claim if result is none {
    every step: Text {
      not leads_to(step.bytes, copy_path.bytes) or not @failures.has(step)
    }
  }

  for path in way_to(copy_path) {
    if @failures.get(path) is some(reason) { return reason }
  }

  none
}

// Returns `path`, and each folder from its own up to the archive.
fn way_to(path: Str) -> List<Text> {
  claim every step: Text { result.has(step) or not leads_to(step.bytes, path.bytes) }

  var way: List<Text> = [path]
  for at in reverse 0..path.size {
    invariant every step: Text {
      way.has(step) or step.size < at or step.is_empty() or not leads_to(step.bytes, path.bytes)
    }

    if path[at] == '/' { way.push(path[..at]) }
  }

  way + [""]
}

fn Flushes.flush_ways_to(edit self, archive: io.Folder, paths: [Text]) {
  claim @extends(old self)
  claim every path in paths {
    every step: Text {
      not leads_to(step.bytes, path.bytes) or @failures.has(step) or was_flushed(archive, step)
    }
  }

  var due = Set<Text>()
  for path in paths { due.extend(way_to(path)) }
  for path in due {
    @flush_one(archive, path) catch e { _ = @failures.get_or_insert(path, e.reason) }
  }
}

// The library's flush by name isn't used, since it does nothing if the name has gone.
fn Flushes.flush_one(edit self, archive: io.Folder, path: Str) fails io.Error {
  claim if succeeds { was_flushed(archive, path) }

  handle = open(archive, path, is_file: @copies.has(path))
  @identities[path] = Identity.of(file_details.metadata_of(handle))
  :failed(reason) = Disk.sync(handle, whole: true) else return

  is_excused = FileInfo.take_cause(reason) is some(cause) and no_such_operation.has(cause.number)

  // This only repeats the failure, which dropping the handle would do on standard error.
  _ = Disk.close(handle)
  if not is_excused { fail archive.error(path, reason) }
}

// The archive itself gets a new handle too, since a flush that fails spoils the one it's given.
fn open(archive: io.Folder, path: Str, is_file: Bool) -> OpenFile fails io.Error {
  claim if succeeds {
    (any io.Folder.open(top, name) returned file {
      top == archive and name == path and file.handle == result
    })
      or (any io.Folder.subfolder(top, name) returned folder {
        top == archive and name == path and folder.handle == result
      })
      or (path.is_empty()
        and any Disk.open(at, _, _) returned :ok(handle) {
          at == archive.handle.below([]) and handle == result
        })
  }

  if is_file { return archive.open(path).into_handle() }
  if not path.is_empty() { return archive.subfolder(path).into_handle() }

  match take Disk.open(archive.handle.below([]), :read, :default) {
    :ok(handle) => handle
    :failed(reason) => fail archive.error(path, reason)
  }
}
