// Looks for the changes that a stamp doesn't show, once the search is over. On tmpfs, a write
// through a mapping may leave a file's times as they were. And renaming a folder may put another
// file with the same stamp in a file's place.
import ./flushing { Flushes }
import ./ignoring { Ignored }
import ./listing { Entry }
import ./reading { Fault, Folders, Match, Side }
import ./search { Findings }
import ./watching { LostTrack, Sighting, Watches }

// A card file that the search has cleared for wiping, and the grounds for that.
type Cleared = held(Match) | ignored(Ignored)

fn Cleared.original(self) -> read Entry {
  match self {
    :held(pair) => pair.original
    :ignored(file) => file.entry
  }
}

data File { side: Side, entry: read Entry }

// Returns the files that have to stay as they are, the card's first.
fn Cleared.files(self) -> List<File> {
  original = File { side: :card, entry: @original() }
  match self {
    :held(pair) => [original, File { side: :archive, entry: pair.found }]
    :ignored(_) => [original]
  }
}

spec fn had_no_writer(folders: Folders, side: Side, file: Entry) -> Bool {
  any Folders.check_no_writer(asked, asked_side, path) returned _ {
    asked == folders and asked_side == side and path == file.path
  }
}

// Nobody had the file open for writing, and its watch had no write on record.
spec fn was_left_alone(folders: Folders, side: Side, file: Entry, watches: Watches) -> Bool {
  had_no_writer(folders, side, file) and watches.sighting(side, file.path) != :disturbed
}

// The file has been watched, and its path still led to it.
spec fn was_followed(folders: Folders, side: Side, file: Entry, watches: Watches) -> Bool {
  watches.sighting(side, file.path) != :unwatched
    and any Folders.has_new_inode(asked, asked_side, entry) returned false {
      asked == folders and asked_side == side and entry == file
    }
}

spec fn was_followed_or_read_again(folders: Folders, cleared: Cleared, watches: Watches) -> Bool {
  match cleared {
    :held(pair) => (was_followed(folders, :card, pair.original, watches)
        and was_followed(folders, :archive, pair.found, watches))
      or any compare_again(_, compared, _, _) returned _ { compared == pair }
    :ignored(file) => was_followed(folders, :card, file.entry, watches)
      or any Ignored.read_again(again, asked) returned _ { again == file and asked == folders }
  }
}

// Returns what's wrong with each whole match or ignored file that can no longer be relied on, by
// its card path. It also flushes whatever has taken the place of something in `flushes`, and does
// that before it looks for writers, so that a write during those flushes is seen.
pub fn find_faults_and_reflush(
  folders: Folders,
  edit findings: Findings,
  edit flushes: Flushes,
) -> Map<Text, Fault> fails LostTrack {
  claim identical(findings.matches, old findings.matches)
  claim identical(findings.ignored, old findings.ignored)
  claim flushes.extends(old flushes)
  claim if succeeds {
    Watches.catch_up returned _ and every _, pair in findings.matches {
      if pair.found.stamp.size == pair.original.stamp.size and not result.has(pair.original.path) {
        was_left_alone(folders, :card, pair.original, findings.watches)
          and was_left_alone(folders, :archive, pair.found, findings.watches)
          and was_followed_or_read_again(folders, :held(pair), old findings.watches)
      }
    }
  }

  claim if succeeds {
    every _, file in findings.ignored {
      if not result.has(file.entry.path) {
        was_left_alone(folders, :card, file.entry, findings.watches)
          and was_followed_or_read_again(folders, :ignored(file), old findings.watches)
      }
    }
  }

  // A writer either still has the file, or has let go of it and been reported. The reports come
  // last, so that none can slip between the two.
  claim before Folders.check_no_writer(_, _, _) { Watches.catch_up never called }
  claim before Ignored.read_again(_, _) { Folders.check_no_writer never called }
  claim before compare_again(_, _, _, _) { Folders.check_no_writer never called }

  pairs = findings.matches.values().filter(pair => pair.is_whole())
  all_cleared = findings.ignored.values().map(file => Cleared.ignored(file))
    + pairs.map(pair => Cleared.held(pair))

  var faults = Map<Text, Fault>()
  read_doubtful(
    folders,
    all_cleared,
    findings.watches,
    edit findings.archive_bytes_read,
    edit faults,
  )

  // A file that was swapped in may just have matched, and it has to be on its disk too.
  flushes.flush_replaced(folders.archive)
  look_for_writers(folders, all_cleared, edit faults)
  findings.watches.catch_up()
  note_disturbed(all_cleared, findings.watches, edit faults)
  faults
}

spec fn keeps_all(later: Map<Text, Fault>, earlier: Map<Text, Fault>) -> Bool {
  every path: Text { later.has(path) or not earlier.has(path) }
}

// Reads again whatever a watch can't vouch for.
fn read_doubtful(
  folders: Folders,
  all_cleared: [Cleared],
  watches: Watches,
  edit archive_bytes_read: Int,
  edit faults: Map<Text, Fault>,
) {
  claim every cleared in all_cleared {
    faults.has(cleared.original().path) or was_followed_or_read_again(folders, cleared, watches)
  }

  // Without a watch, a write after the second reading goes unseen. So what's held goes last, and
  // the slow ones of each kind go first.
  in_order = all_cleared.sorted_by(cleared => (cleared is :held(_), -cleared.original().stamp.size))
  for at, cleared in in_order {
    invariant every done in in_order[..at] {
      faults.has(done.original().path) or was_followed_or_read_again(folders, done, watches)
    }

    {
      suspect = first_doubtful(folders, cleared.files(), watches) else continue
      match cleared {
        :held(pair) => compare_again(folders, pair, suspect, edit archive_bytes_read)
        :ignored(file) => file.read_again(folders)
      }
    } catch fault {
      faults[cleared.original().path] = fault
    }
  }
}

// Returns a file that has no watch, or else one whose path leads to another inode.
fn first_doubtful(folders: Folders, files: [File], watches: Watches) -> File? fails Fault {
  claim if succeeds and result is none {
    every file in files { was_followed(folders, file.side, file.entry, watches) }
  }

  if first_that_is(:unwatched, files, watches) is some(file) { return file }
  for file in files {
    if folders.has_new_inode(file.side, file.entry) { return file }
  }

  none
}

fn look_for_writers(folders: Folders, all_cleared: [Cleared], edit faults: Map<Text, Fault>) {
  claim keeps_all(faults, old faults)
  claim every cleared in all_cleared {
    faults.has(cleared.original().path)
      or every file in cleared.files() { had_no_writer(folders, file.side, file.entry) }
  }

  for cleared in all_cleared {
    {
      for file in cleared.files() { folders.check_no_writer(file.side, file.entry.path) }
    } catch fault {
      faults[cleared.original().path] = fault
    }
  }
}

fn note_disturbed(all_cleared: [Cleared], watches: Watches, edit faults: Map<Text, Fault>) {
  claim keeps_all(faults, old faults)
  claim every cleared in all_cleared {
    faults.has(cleared.original().path) or every file in cleared.files() {
      watches.sighting(file.side, file.entry.path) != :disturbed
    }
  }

  for cleared in all_cleared {
    files = cleared.files()
    file = first_that_is(:disturbed, files, watches) else continue
    _ = faults.get_or_insert(cleared.original().path, file.changed())
  }
}

fn first_that_is(sighting: Sighting, files: [File], watches: Watches) -> File? {
  files.first_where(file => watches.sighting(file.side, file.entry.path) == sighting)
}

// A difference doesn't say which file was written, so it's put down to `suspect`.
fn compare_again(folders: Folders, pair: Match, suspect: File, edit bytes_read: Int) fails Fault {
  claim if succeeds {
    any reading.compare(_, _) returned :same(again) {
      again.original.path == pair.original.path
        and again.found.path == pair.found.path
        and again.found.identity != again.original.identity
    }
  }

  var original = folders.open(:card, pair.original), found = folders.open(:archive, pair.found)
  if found.entry.identity == original.entry.identity { fail found.fault(:changed) }
  comparison = reading.compare(edit original, edit found)
  bytes_read += found.bytes_read
  if comparison is :differs(_) { fail suspect.changed() }
}

fn File.changed(self) -> Fault { Fault { side: @side, path: @entry.path, problem: :changed } }
