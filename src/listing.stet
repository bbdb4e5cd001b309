// Lists the card or the archive, without opening a file or following a link.
import file_details
import io
import system { FileKind, FileTime, FsError }
import unix { FileInfo, Metadata }

// Says which file or folder this is, whatever name it was reached by.
pub data Identity { device: Int, inode: Int }

// What has to stay the same for a file or a folder to count as unchanged. A program can put
// `modified` back after a write, but not `changed`.
//
// The inode is left out on purpose. On FAT and exFAT, which most cards use, Linux gives a file a
// new number whenever it drops out of the cache.
pub data Stamp { kind: FileKind, size: Size, modified: FileTime, changed: FileTime, device: Int }

// `path` is relative to the top of the tree, and is empty for the top itself. `links` is the link
// count when it was listed.
pub data Entry { path: Text, identity: Identity, stamp: Stamp, links: Int }

// Why a file or a folder can't be relied on. A name is `hidden` by a namesake if it only ever
// reaches what an earlier name in its folder does, as on a damaged card.
pub type Problem = unreadable(FsError) | hidden | changed | open_for_writing

pub data Unreadable { path: Text, problem: Problem }

// Each name that was met is in `entries`, in `unreadable`, or for a folder in both.
pub data Listing {
  entries: List<Entry> = [],
  unreadable: List<Unreadable> = [],
  trash: List<Text> = [],  // the paths of the trash folders that weren't entered
}

// What's being listed. All of the card is, and any name there that's hidden by a namesake is
// reported. In the archive, trash folders aren't entered, and nor are the card's own.
pub type Tree = card | archive(on_card: read Set<Identity>)

pub fn Identity.of(metadata: Metadata) -> Identity {
  // Two file systems may use the same inode numbers, so it takes both to tell files apart.
  claim result.device == metadata.device and result.inode == metadata.inode

  Identity { device: metadata.device, inode: metadata.inode }
}

pub spec fn describes(entry: Entry, metadata: Metadata) -> Bool {
  entry.identity.device == metadata.device
    and entry.identity.inode == metadata.inode
    and entry.stamp.kind == metadata.kind
    and entry.stamp.size == metadata.size
    and entry.stamp.modified == metadata.modified
    and entry.stamp.changed == metadata.changed
    and entry.stamp.device == metadata.device
}

// Returns none if the size is impossible, as it may be on a damaged disk.
pub fn Entry.of(path: Str, metadata: Metadata) -> Entry? {
  claim if result is some(entry) {
    entry.path == path and describes(entry, metadata) and entry.links == metadata.links
  }

  stamp = Stamp {
    kind: metadata.kind,
    size: try Size.of(metadata.size),
    modified: metadata.modified,
    changed: metadata.changed,
    device: metadata.device,
  }

  Entry { path, identity: Identity.of(metadata), stamp, links: metadata.links }
}

pub fn Entry.is_file(self) -> Bool { @stamp.kind == :file }

pub fn Entry.name(self) -> Str {
  (before, after) = @path.cut_last('/')
  after else before
}

// Returns the path of the folder that it's in.
pub fn Entry.folder(self) -> Str {
  (before, after) = @path.cut_last('/')
  if after is none { "" } else { before }
}

pub fn Listing.files(self) -> List<Entry> { @entries.filter(entry => entry.is_file()) }

// What couldn't be read may have been a file, or have held one.
pub fn Listing.has_only_folders(self) -> Bool {
  @unreadable.is_empty() and @entries.all(entry => entry.stamp.kind == :folder)
}

pub fn Listing.identities(self) -> Set<Identity> { Set.of(@entries.map(entry => entry.identity)) }

// Describes what's now at `path`, or the folder itself if that's empty.
pub fn look_up(folder: io.Folder, path: Str) -> Entry fails io.Error {
  claim if succeeds {
    if path.is_empty() {
      any file_details.metadata_of<io.Folder>(asked) returned metadata {
        asked == folder and describes(result, metadata)
      }
    } else {
      any file_details.metadata_in(asked, name) returned some(metadata) {
        asked == folder
          and name == path
          and describes(result, metadata)
          and result.links == metadata.links
      }
    }
  }

  metadata = if path.is_empty() {
    file_details.metadata_of(folder)
  } else {
    file_details.metadata_in(folder, path) else fail folder.error(path, :missing)
  }

  Entry.of(path, metadata) else fail folder.error(path, :too_large)
}

// The entry at `path` is what a look at this name in `folder` found.
spec fn has_entry(entries: [Entry], folder: io.Folder, name: Str, path: [u8]) -> Bool {
  any look_up(asked, asked_name) returned found {
    asked == folder and asked_name == name and any entry in entries {
      entry.path.bytes == path
        and entry.identity == found.identity
        and entry.stamp == found.stamp
        and entry.links == found.links
    }
  }
}

// Two entries are for one folder, or for one file that has no hard link.
spec fn are_namesakes(one: Entry, other: Entry) -> Bool {
  one.identity == other.identity
    and one.stamp.kind == other.stamp.kind
    and (one.stamp.kind == :folder
      or (one.stamp.kind == :file and one.links == 1 and other.links == 1))
}

spec fn has_no_namesakes(entries: [Entry]) -> Bool {
  every one in entries {
    every other in entries { one.path == other.path or not are_namesakes(one, other) }
  }
}

// The names in `folder` were looked at, and no two led to the same thing.
spec fn were_told_apart(names: [Text], folder: io.Folder, prefix: [u8]) -> Bool {
  any hidden_among(siblings, _) returned _ {
    has_no_namesakes(siblings)
      and every name in names { has_entry(siblings, folder, name, prefix + name.bytes) }
  }
}

// The system was asked for the names in `folder`, and each has an entry of its own under `prefix`.
spec fn has_names(entries: [Entry], folder: io.Folder, prefix: [u8], tree: Tree) -> Bool {
  any io.Folder.list_names(asked, below) returned names {
    asked == folder
      and below == ""
      and (every name in names { has_entry(entries, folder, name, prefix + name.bytes) })
      and (every at, name in names { not names[..at].has(name) })
      and (tree is :archive(_) or were_told_apart(names, folder, prefix))
  }
}

spec fn has_contents(entries: [Entry], top: io.Folder, path: Str, tree: Tree) -> Bool {
  if path.is_empty() {
    has_names(entries, top, [], tree)
  } else {
    any io.Folder.subfolder(above, below) returned folder {
      above == top and below == path and has_names(entries, folder, path.bytes + ['/'], tree)
    }
  }
}

spec fn has_trash_name(path: [u8]) -> Bool {
  name = (path.cut_last('/').1 else path).lower_ascii()
  name.starts_with(".trash") or name == "$recycle.bin" or name == "#recycle" or name == "@recycle"
}

// One of the folders on the way to `path` is a trash folder.
pub spec fn is_in_trash(path: [u8]) -> Bool {
  any at in 0..path.size { path[at] == '/' and has_trash_name(path[..at]) }
}

// Linux never gives a name with a slash in it, but the prover doesn't know that.
pub spec fn names_had_no_slash() -> Bool {
  every io.Folder.list_names(_, _) returned names {
    every name in names { not name.bytes.has('/') }
  }
}

// Whether this is a folder below the top, where a desktop or a NAS keeps what has been deleted.
fn Entry.is_trash(self) -> Bool {
  claim result == (@stamp.kind == :folder and has_trash_name(@path))

  if @stamp.kind != :folder { return false }
  name = @name().lower_ascii()
  name.starts_with(".trash") or name is "$recycle.bin" | "#recycle" | "@recycle"
}

spec fn is_passed_over(folder: Entry, tree: Tree) -> Bool {
  tree is :archive(on_card) and (on_card.has(folder.identity) or has_trash_name(folder.path))
}

// Lists `top` and what's below it. The library's walks pass over a name that's listed and then
// can't be found. A damaged card can have such names, so this one reports them.
pub fn list(top: io.Folder, tree: Tree) -> Listing {
  // Nothing is left out in silence.
  claim if result.unreadable.is_empty() {
    has_entry(result.entries, top, "", []) and every entry in result.entries {
      entry.stamp.kind != :folder
        or is_passed_over(entry, tree)
        or has_contents(result.entries, top, entry.path, tree)
    }
  }

  claim if tree is :archive(_) and names_had_no_slash() {
    every entry in result.entries { not is_in_trash(entry.path) }
  }

  var listing = Listing {}, next = 0
  listing.add(top, "", "")
  while next < listing.entries.size {
    invariant if listing.unreadable.is_empty() {
      has_entry(listing.entries, top, "", []) and every done in listing.entries[..next] {
        done.stamp.kind != :folder
          or is_passed_over(done, tree)
          or has_contents(listing.entries, top, done.path, tree)
      }
    }

    entry = listing.entries[next]
    next += 1
    if entry.stamp.kind != :folder { continue }
    if tree is :archive(on_card) {
      if on_card.has(entry.identity) { continue }
      if entry.is_trash() {
        listing.trash.push(entry.path)
        continue
      }
    }

    listing.add_contents(top, entry.path, tree) catch e {
      listing.unreadable.push(Unreadable { path: entry.path, problem: :unreadable(e.reason) })
    }
  }

  listing
}

spec fn extends(later: Listing, earlier: Listing) -> Bool {
  earlier.entries.size <= later.entries.size
    and later.entries[..earlier.entries.size] == earlier.entries
    and earlier.unreadable.size <= later.unreadable.size
}

fn Listing.add_contents(edit self, top: io.Folder, path: Str, tree: Tree) fails io.Error {
  claim extends(self, old self)
  claim if succeeds and @unreadable.is_empty() { has_contents(@entries, top, path, tree) }

  claim if names_had_no_slash() and not is_in_trash(path) and not has_trash_name(path) {
    every entry in @entries[old @entries.size..] { not is_in_trash(entry.path) }
  }

  if path.is_empty() {
    @add_names(top, "", tree)
  } else {
    @add_names(top.subfolder(path), "{path}/", tree)
  }
}

spec fn is_one_name_below(path: [u8], prefix: [u8]) -> Bool {
  path.starts_with(prefix) and not path[prefix.size..].has('/')
}

fn Listing.add_names(edit self, folder: io.Folder, prefix: Str, tree: Tree) fails io.Error {
  claim extends(self, old self)
  claim if succeeds and @unreadable.is_empty() { has_names(@entries, folder, prefix.bytes, tree) }

  claim if names_had_no_slash() {
    every entry in @entries[old @entries.size..] { is_one_name_below(entry.path, prefix) }
  }

  names = folder.list_names()
  first = @entries.size
  var seen = Set<Text>()
  for at, name in names {
    invariant every done in names[..at] { seen.has(done) }

    invariant if @unreadable.is_empty() {
      (every done in names[..at] {
        has_entry(@entries[first..], folder, done, prefix.bytes + done.bytes)
      }) and every before, done in names[..at] { not names[..before].has(done) }
    }

    // A damaged card may list two files under one name, which only ever reaches the first.
    if seen.has(name) {
      @unreadable.push(Unreadable { path: "{prefix}{name}", problem: :hidden })
    } else {
      seen.add(name)
      @add(folder, name, "{prefix}{name}")
    }
  }

  if tree is :archive(_) { return }
  hidden = hidden_among(@entries[first..], folder)
  if hidden.is_empty() { return }
  for path in hidden { @unreadable.push(Unreadable { path, problem: :hidden }) }
  reached = @entries.split_off(first).filter(entry => not hidden.has(entry.path))
  @entries.append(reached)
}

// A disk that ignores case takes a.jpg and A.JPG for one name, so if a damaged folder lists both,
// they both reach the first. Returns the paths of the later ones.
fn hidden_among(siblings: [Entry], folder: io.Folder) -> Set<Text> fails io.Error {
  claim if succeeds and result.is_empty() { has_no_namesakes(siblings) }

  if repeats(siblings).is_empty() { Set() } else { repeats(in_disk_order(siblings, folder)) }
}

// Returns the path of each entry that leads to the same thing as an earlier one, hard links aside.
fn repeats(entries: [Entry]) -> Set<Text> {
  claim if result.is_empty() { has_no_namesakes(entries) }

  var seen = Set<Identity>(), paths = Set<Text>()
  for at, entry in entries {
    invariant every done in entries[..at] {
      seen.has(done.identity) or not are_namesakes(done, done)
    }

    has_one_name = entry.stamp.kind == :folder or (entry.is_file() and entry.links == 1)
    if has_one_name and not seen.add(entry.identity) { paths.add(entry.path) }
  }

  paths
}

// The library's lists of names are sorted. A name that has gone since comes last.
fn in_disk_order(entries: [Entry], folder: io.Folder) -> List<Entry> fails io.Error {
  claim if succeeds {
    every entry in entries { result.has(entry) }
  }

  listed = match FileInfo.read_folder(folder.handle) {
    :ok(names) => names
    :failed(reason) => fail folder.error("", reason)
  }

  var places = Map<Text, Int>()
  for at, name in listed { _ = places.get_or_insert(name.text(), at) }
  entries.sorted_by(entry => places.get(entry.name()) else listed.size)
}

fn Listing.add(edit self, folder: io.Folder, name: Str, path: Str) {
  claim extends(self, old self)
  claim if @unreadable.is_empty() {
    has_entry(@entries[old @entries.size..], folder, name, path.bytes)
  }

  claim every entry in @entries[old @entries.size..] { entry.path == path }

  found = look_up(folder, name) catch e {
    @unreadable.push(Unreadable { path, problem: :unreadable(e.reason) })
    return
  }

  @entries.push(Entry { ..found, path })
}
