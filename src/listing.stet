// Lists the card or the archive, without opening a file or following a link.
import file_details
import io
import system { FileKind, FileTime, FsError }
import unix { Metadata }

// Says which file or folder this is, whatever name it was reached by.
pub data Identity { device: Int, inode: Int }

// What has to stay the same for a file or a folder to count as unchanged. A program can put
// `modified` back after a write, but not `changed`.
//
// The inode is left out on purpose. On FAT and exFAT, which most cards use, Linux gives a file a
// new number whenever it drops out of the cache.
pub data Stamp { kind: FileKind, size: Size, modified: FileTime, changed: FileTime, device: Int }

// `path` is relative to the top of the tree, and is empty for the top itself.
pub data Entry { path: Text, identity: Identity, stamp: Stamp }

pub data Unreadable { path: Text, reason: FsError }

// Each name that was met is in `entries`, in `unreadable`, or for a folder in both.
pub data Listing { entries: List<Entry> = [], unreadable: List<Unreadable> = [] }

pub fn Identity.of(metadata: Metadata) -> Identity {
  // Two file systems may use the same inode numbers, so it takes both to tell files apart.
  claim result.device == metadata.device and result.inode == metadata.inode

  Identity { device: metadata.device, inode: metadata.inode }
}

pub spec fn describes(entry: Entry, metadata: Metadata) -> Bool {
  entry.identity.device == metadata.device
    and entry.identity.inode == metadata.inode
    and entry.stamp.kind == metadata.kind
    and entry.stamp.size == metadata.size
    and entry.stamp.modified == metadata.modified
    and entry.stamp.changed == metadata.changed
    and entry.stamp.device == metadata.device
}

// Returns none if the size is impossible, as it may be on a damaged disk.
pub fn Entry.of(path: Str, metadata: Metadata) -> Entry? {
  claim if result is some(entry) { entry.path == path and describes(entry, metadata) }

  stamp = Stamp {
    kind: metadata.kind,
    size: try Size.of(metadata.size),
    modified: metadata.modified,
    changed: metadata.changed,
    device: metadata.device,
  }

  Entry { path, identity: Identity.of(metadata), stamp }
}

pub fn Entry.is_file(self) -> Bool { @stamp.kind == :file }

pub fn Entry.name(self) -> Str {
  (before, after) = @path.cut_last('/')
  after else before
}

pub fn Listing.files(self) -> List<Entry> { @entries.filter(entry => entry.is_file()) }

pub fn Listing.identities(self) -> Set<Identity> { Set.of(@entries.map(entry => entry.identity)) }

// Describes what's now at `path`, or the folder itself if that's empty.
pub fn look_up(folder: io.Folder, path: Str) -> Entry fails io.Error {
  metadata = if path.is_empty() {
    file_details.metadata_of(folder)
  } else {
    file_details.metadata_in(folder, path) else fail folder.error(path, :missing)
  }

  Entry.of(path, metadata) else fail folder.error(path, :too_large)
}

// Lists `top` and all that's below it, apart from what's inside the folders in `skipped`.
//
// The library's walks pass over a name that's listed and then can't be found. A damaged card can
// have such names, so this one reports them.
pub fn list(top: io.Folder, skipped: Set<Identity> = Set()) -> Listing {
  var listing = Listing {}, next = 0
  listing.add(top, "", "")
  while next < listing.entries.size {
    entry = listing.entries[next]
    next += 1
    if entry.stamp.kind != :folder or skipped.has(entry.identity) { continue }
    listing.add_contents(top, entry.path) catch e {
      listing.unreadable.push(Unreadable { path: entry.path, reason: e.reason })
    }
  }

  listing
}

fn Listing.add_contents(edit self, top: io.Folder, path: Str) fails io.Error {
  if path.is_empty() {
    for name in top.list_names() { @add(top, name, name) }
  } else {
    folder = top.subfolder(path)
    for name in folder.list_names() { @add(folder, name, "{path}/{name}") }
  }
}

fn Listing.add(edit self, folder: io.Folder, name: Str, path: Str) {
  found = look_up(folder, name) catch e {
    @unreadable.push(Unreadable { path, reason: e.reason })
    return
  }

  @entries.push(Entry { ..found, path })
}
