// Reads and compares files. Only this module can make a Match.
import file_details
import io
import sha256 { Sha256 }
import system { FileTime }
import tasks
import ./listing { Entry, Identity, Problem }

// A disk gives no less than this at a time, so a smaller read would save nothing.
pub const block_size = 4096

const max_chunk_size = 1 << 20

pub type Side = card | archive

pub data Folders { card: io.Folder, archive: io.Folder }

pub data Fault { side: Side, path: Text, problem: Problem }

pub type Interrupted {}

// An open file, which had the stamp that it was listed with when it was opened. The identity in
// `entry` is that of the file that was really opened.
pub type Source {
  pub readonly side: Side,
  file: io.File,
  pub readonly entry: Entry,
  samples: Map<Size, List<u8>> = Map(),  // the blocks that were sampled, by number
  pub readonly bytes_read: Int = 0,
}

// Evidence that every byte of `found` was read and equals the start of `original`, or all of it.
pub type Match { pub readonly original: Entry, pub readonly found: Entry }

pub type Comparison = same(Match) | differs(at: Size)

pub type Digest = [u8; 32]

fn Folders.top(self, side: Side) -> read io.Folder {
  if side == :card { @card } else { @archive }
}

pub fn Folders.open(self, side: Side, entry: Entry) -> Source fails Fault {
  claim if succeeds {
    result.entry.path == entry.path
      and result.entry.stamp == entry.stamp
      and if side == :card { result.file.name == @card.name_of(entry.path) }
  }

  Source.open(@top(side), side, entry)
}

pub fn Source.open(top: io.Folder, side: Side, entry: Entry) -> Source fails Fault {
  claim if succeeds {
    result.side == side
      and result.file.name == top.name_of(entry.path)
      and result.entry.path == entry.path
      and result.entry.stamp == entry.stamp
  }

  // The listed identity may be out of date, and a card file could then pass for its own copy.
  claim if succeeds {
    any file_details.metadata_of<io.File>(opened) returned metadata {
      opened == result.file and listing.describes(result.entry, metadata)
    }
  }

  file = top.open(entry.path) catch e {
    fail Fault { side, path: entry.path, problem: problem_of(e) }
  }

  var source = Source { side, file, entry }
  source.entry.identity = source.unchanged_identity()
  source
}

// Two writes within one tick of a disk's clock leave the same stamp. So files that had only just
// changed when they were listed aren't read until that tick is over. There's one wait for all of
// them, since a camera whose clock is ahead can leave a file for every second of the next hour.
pub fn let_stamps_settle(originals: [Entry], candidates: [Entry]) fails Interrupted {
  now = Clock.now()
  times = originals.filter_map(entry => time_to_settle(entry.stamp.changed, now))
    + candidates.filter_map(entry => time_to_settle(entry.stamp.changed, now))

  if times.max() is some(longest) and tasks.sleep(longest) != :woke { fail Interrupted {} }
}

// A time with no fraction suggests FAT's 2 s ticks.
fn time_to_settle(changed: FileTime, now: Moment) -> Duration? {
  tick = if changed.subsecond_nanos == 0 { 2050ms } else { 50ms }
  age = now - changed.moment()
  if age < tick and age + tick > 0s { tick - age } else { none }
}

// For a file that was listed, these reasons mean that it has since been removed or replaced.
fn problem_of(failure: io.Error) -> Problem {
  if failure.reason is :missing | :not_folder | :is_folder | :not_file | :link {
    :changed
  } else {
    :unreadable(failure.reason)
  }
}

pub fn Source.size(self) -> Size { @entry.stamp.size }

pub fn Source.fault(self, problem: Problem) -> Fault {
  Fault { side: @side, path: @entry.path, problem }
}

// Fails unless the file still has the stamp that it was listed with.
fn Source.unchanged_identity(self) -> Identity fails Fault {
  metadata = file_details.metadata_of(@file) catch e { fail @fault(:unreadable(e.reason)) }
  if Entry.of(@entry.path, metadata)?.stamp != @entry.stamp { fail @fault(:changed) }
  Identity.of(metadata)
}

// A write that's under way, or one through a mapping, may change bytes and not the stamp. Linux
// can't always tell who has a file open, and then this passes.
pub fn Folders.check_no_writer(self, side: Side, path: Str) fails Fault {
  has_writer = @top(side).is_open_for_writing(path) catch e {
    fail Fault { side, path, problem: problem_of(e) }
  }

  if has_writer == true { fail Fault { side, path, problem: :open_for_writing } }
}

spec fn was_still_there(top: io.Folder, entry: Entry) -> Bool {
  any listing.look_up(asked, path) returned now {
    asked == top and path == entry.path and now.identity == entry.identity
  }
}

// Whether the path now leads to another inode than the one that was read. That may be another file
// with the same stamp, or the same one on a disk that renumbers its files.
pub fn Folders.has_new_inode(self, side: Side, entry: Entry) -> Bool fails Fault {
  claim if succeeds and not result {
    was_still_there(if side == :card { @card } else { @archive }, entry)
  }

  now = listing.look_up(@top(side), entry.path) catch e {
    fail Fault { side, path: entry.path, problem: problem_of(e) }
  }

  now.identity != entry.identity
}

// Some file systems report a size that's out of date, so this tries to read past it.
fn Source.check_end(self) fails Fault {
  beyond = @file.read_exact(@size(), 1) catch e { fail @fault(:unreadable(e.reason)) }
  if beyond is not none { fail @fault(:changed) }
}

fn Source.read(edit self, at: Size, count: Size) -> List<u8> fails Fault {
  got = @file.read_exact(at, count) catch e { fail @fault(:unreadable(e.reason)) }
  bytes = got else fail @fault(:changed)
  @bytes_read += count
  bytes
}

// Returns the first `count` bytes, or all of a shorter file.
pub fn Source.read_start(edit self, count: Size) -> List<u8> fails Fault {
  claim @entry == old @entry and @file.name == old @file.name
  claim every contents: List<u8> {
    if succeeds and io.holds(@file.name, contents) {
      result.size == min(count, @size()) and contents.starts_with(result)
    }
  }

  @read(0, min(count, @size()))
}

// Reads on from `start` to the end, and returns a digest of both. The start isn't read again, so
// that the digest is of the very bytes that the caller has seen.
pub fn Source.read_rest(edit self, start: [u8]) -> Digest fails Fault {
  claim @entry == old @entry and @file.name == old @file.name
  claim every contents: List<u8> {
    if succeeds and io.holds(@file.name, contents) { contents.size <= @size() }
  }

  var hash = Sha256.new()
  hash.add(start)
  for at in start.size..@size() by max_chunk_size {
    hash.add(@read(at, min(max_chunk_size, @size() - at)))
  }

  _ = @unchanged_identity()
  @check_end()
  hash.digest()
}

// Returns the block that holds this offset, which is read only once.
fn Source.sample(edit self, at: Size) -> List<u8> fails Fault {
  require at < @size()

  block = at / block_size
  if @samples.get(block) is some(bytes) { return bytes }
  start = block * block_size
  bytes = @read(start, min(block_size, @size() - start))
  @samples[block] = bytes
  bytes
}

// Returns none if the file ends before this offset.
pub fn Source.byte_at(edit self, at: Size) -> u8? fails Fault {
  if at < @size() { @sample(at)[at % block_size] } else { none }
}

// Returns false if a sample shows that `candidate` isn't the start of `original`. It tries the
// samples that it already has of the candidate, which cost nothing more, and then those at `spots`.
pub fn samples_agree(edit original: Source, edit candidate: Source, spots: [Size]) -> Bool
    fails Fault {
  require candidate.size() <= original.size()

  sampled = candidate.samples.keys().map(block => Size(block * block_size))
  for at in sampled + spots {
    if at < candidate.size() and not original.sample(at).starts_with(candidate.sample(at)) {
      return false
    }
  }

  true
}

// Returns the first offset at which the files differ, or none if one is the start of the other.
pub fn first_difference(edit first: Source, edit second: Source) -> Size? fails Fault {
  end = min(first.size(), second.size())
  var at: Size = 0
  while at < end {
    invariant at <= end
    invariant first.file.name == old first.file.name and second.file.name == old second.file.name
    invariant first.entry == old first.entry and second.entry == old second.entry
    invariant every a: List<u8>, b: List<u8> {
      if io.holds(first.file.name, a) and io.holds(second.file.name, b) {
        at <= a.size and at <= b.size and a[..at] == b[..at]
      }
    }

    // Chunks start small and grow, so that little is read beyond a difference.
    count = min(at.clamp(block_size, max_chunk_size), end - at)
    left = first.read(at, count)
    right = second.read(at, count)
    if left != right {
      var offset = 0
      while left[offset] == right[offset] { offset += 1 }
      return at + offset
    }

    at += count
  }

  none
}

// Compares all of `candidate` with the start of `original`.
pub fn compare(edit original: Source, edit candidate: Source) -> Comparison fails Fault {
  require candidate.size() <= original.size()
  claim never uses files except [files.read]
  claim if succeeds and result is :same(pair) {
    pair.original == old original.entry and pair.found == old candidate.entry
  }

  // Whatever the files hold, a whole match means that they hold the same bytes.
  claim every a: List<u8>, b: List<u8> {
    if succeeds
        and result is :same(pair)
        and io.holds(original.file.name, a)
        and io.holds(candidate.file.name, b) {
      b.size == pair.found.stamp.size
        and a.starts_with(b)
        and if pair.found.stamp.size == pair.original.stamp.size { a == b }
    }
  }

  difference = first_difference(edit original, edit candidate)
  _ = original.unchanged_identity()
  _ = candidate.unchanged_identity()
  if difference is some(at) { return :differs(at) }

  original.check_end()
  candidate.check_end()
  :same(Match { original: original.entry, found: candidate.entry })
}

// The match was made by a full comparison, and not in some other way.
pub spec fn was_compared(pair: Match) -> Bool {
  any compare(_, _) returned :same(made) { made == pair }
}

pub fn Match.is_whole(self) -> Bool { @found.stamp.size == @original.stamp.size }
