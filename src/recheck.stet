// Looks for the changes that a stamp doesn't show, once the search is over. On tmpfs, a write
// through a mapping may leave a file's times as they were. And renaming a folder may put another
// file with the same stamp in a file's place.
import ./flushing { Flushes }
import ./ignoring { Ignored }
import ./reading { Fault, Folders, Match, Side }
import ./search { Findings }
import ./watching { LostTrack, Sighting, Watches }

spec fn had_no_writer(folders: Folders, pair: Match) -> Bool {
  any Folders.check_no_writer(asked, original, found) returned _ {
    asked == folders and original == pair.original and found == pair.found
  }
}

spec fn matched_again(pair: Match) -> Bool {
  any compare_again(_, compared, _, _) returned _ { compared == pair }
}

spec fn neither_is(sighting: Sighting, pair: Match, watches: Watches) -> Bool {
  watches.sighting(:card, pair.original.path) != sighting
    and watches.sighting(:archive, pair.found.path) != sighting
}

// Both paths still led to the files that were compared, and both files have been watched.
spec fn was_followed(folders: Folders, pair: Match, watches: Watches) -> Bool {
  neither_is(:unwatched, pair, watches)
    and any Folders.side_with_new_inode(asked, asked_pair) returned none {
      asked == folders and asked_pair == pair
    }
}

spec fn had_no_writer_on_card(folders: Folders, file: Ignored) -> Bool {
  any Folders.check_no_writer_on_card(asked, path) returned _ {
    asked == folders and path == file.entry.path
  }
}

// The file was watched and its path still led to it, or else it was read a second time.
spec fn was_followed_or_read_again(folders: Folders, file: Ignored, watches: Watches) -> Bool {
  (watches.sighting(:card, file.entry.path) != :unwatched
      and any Folders.has_new_inode(asked, entry) returned false {
        asked == folders and entry == file.entry
      })
    or any Ignored.read_again(again, asked) returned _ { again == file and asked == folders }
}

// Returns what's wrong with each whole match or ignored file that can no longer be relied on, by
// its card path. It also flushes whatever has taken the place of something in `flushes`, and does
// that before it looks for writers, so that a write during those flushes is seen.
pub fn find_faults_and_reflush(
  folders: Folders,
  edit findings: Findings,
  edit flushes: Flushes,
) -> Map<Text, Fault> fails LostTrack {
  claim identical(findings.matches, old findings.matches)
  claim flushes.extends(old flushes)
  claim if succeeds {
    Watches.catch_up returned _ and every _, pair in findings.matches {
      if pair.found.stamp.size == pair.original.stamp.size and not result.has(pair.original.path) {
        had_no_writer(folders, pair)
          and neither_is(:disturbed, pair, findings.watches)
          and (was_followed(folders, pair, old findings.watches) or matched_again(pair))
      }
    }
  }

  claim identical(findings.ignored, old findings.ignored)
  claim if succeeds {
    every _, file in findings.ignored {
      if not result.has(file.entry.path) {
        had_no_writer_on_card(folders, file)
          and findings.watches.sighting(:card, file.entry.path) != :disturbed
          and was_followed_or_read_again(folders, file, old findings.watches)
      }
    }
  }

  // A writer either still has the file, or has let go of it and been reported. The reports come
  // last, so that none can slip between the two.
  claim before Folders.check_no_writer(_, _, _) { Watches.catch_up never called }
  claim before Folders.check_no_writer_on_card(_, _) { Watches.catch_up never called }
  claim before Ignored.read_again(_, _) { Folders.check_no_writer_on_card never called }
  claim before compare_again(_, _, _, _) { Folders.check_no_writer never called }

  pairs = findings.matches.values().filter(pair => pair.is_whole())
  ignored = findings.ignored.values()
  var faults = Map<Text, Fault>()

  // The second comparisons come later, which leaves less time for an unseen write to what's held.
  read_doubtful(folders, ignored, findings.watches, edit faults)
  compare_doubtful(folders, pairs, edit findings, edit faults)

  // A file that was swapped in may just have matched, and it has to be on its disk too.
  flushes.flush_replaced(folders.archive)
  look_for_writers(folders, pairs, ignored, edit faults)
  findings.watches.catch_up()
  note_disturbed(pairs, ignored, findings.watches, edit faults)
  faults
}

spec fn keeps_all(later: Map<Text, Fault>, earlier: Map<Text, Fault>) -> Bool {
  every path: Text { later.has(path) or not earlier.has(path) }
}

fn read_doubtful(
  folders: Folders,
  ignored: [Ignored],
  watches: Watches,
  edit faults: Map<Text, Fault>,
) {
  claim every file in ignored {
    faults.has(file.entry.path) or was_followed_or_read_again(folders, file, watches)
  }

  largest_first = ignored.sorted_by(file => -file.entry.stamp.size)
  for at, file in largest_first {
    invariant every done in largest_first[..at] {
      faults.has(done.entry.path) or was_followed_or_read_again(folders, done, watches)
    }

    {
      is_unwatched = watches.sighting(:card, file.entry.path) == :unwatched
      if is_unwatched or folders.has_new_inode(file.entry) { file.read_again(folders) }
    } catch fault {
      faults[file.entry.path] = fault
    }
  }
}

fn compare_doubtful(
  folders: Folders,
  pairs: [Match],
  edit findings: Findings,
  edit faults: Map<Text, Fault>,
) {
  claim identical(findings.matches, old findings.matches)
  claim keeps_all(faults, old faults)
  claim every pair in pairs {
    faults.has(pair.original.path)
      or was_followed(folders, pair, old findings.watches)
      or matched_again(pair)
  }

  // Without a watch, a write after the second comparison goes unseen. So the slow ones go first.
  largest_first = pairs.sorted_by(pair => -pair.original.stamp.size)
  for at, pair in largest_first {
    invariant every done in largest_first[..at] {
      faults.has(done.original.path)
        or was_followed(folders, done, old findings.watches)
        or matched_again(done)
    }

    {
      unwatched = side_that_is(:unwatched, pair, findings.watches)
      suspect = unwatched else folders.side_with_new_inode(pair) else continue
      compare_again(folders, pair, suspect, edit findings.archive_bytes_read)
    } catch fault {
      faults[pair.original.path] = fault
    }
  }
}

fn look_for_writers(
  folders: Folders,
  pairs: [Match],
  ignored: [Ignored],
  edit faults: Map<Text, Fault>,
) {
  claim keeps_all(faults, old faults)
  claim every pair in pairs {
    faults.has(pair.original.path) or had_no_writer(folders, pair)
  }

  claim every file in ignored {
    faults.has(file.entry.path) or had_no_writer_on_card(folders, file)
  }

  for file in ignored {
    folders.check_no_writer_on_card(file.entry.path) catch fault { faults[file.entry.path] = fault }
  }

  for pair in pairs {
    folders.check_no_writer(pair.original, pair.found) catch fault {
      faults[pair.original.path] = fault
    }
  }
}

fn note_disturbed(
  pairs: [Match],
  ignored: [Ignored],
  watches: Watches,
  edit faults: Map<Text, Fault>,
) {
  claim keeps_all(faults, old faults)
  claim every pair in pairs {
    faults.has(pair.original.path) or neither_is(:disturbed, pair, watches)
  }

  claim every file in ignored {
    faults.has(file.entry.path) or watches.sighting(:card, file.entry.path) != :disturbed
  }

  for file in ignored {
    path = file.entry.path
    if watches.sighting(:card, path) != :disturbed { continue }
    _ = faults.get_or_insert(path, Fault { side: :card, path, problem: :changed })
  }

  for pair in pairs {
    side = side_that_is(:disturbed, pair, watches) else continue
    _ = faults.get_or_insert(pair.original.path, changed(pair, side))
  }
}

// Returns the card's side if both are.
fn side_that_is(sighting: Sighting, pair: Match, watches: Watches) -> Side? {
  claim (result is none) == neither_is(sighting, pair, watches)

  Side.all.first_where(side => watches.sighting(side, pair.path_on(side)) == sighting)
}

// A difference doesn't say which file was written, so it's put down to `suspect`.
fn compare_again(folders: Folders, pair: Match, suspect: Side, edit bytes_read: Int) fails Fault {
  claim if succeeds {
    any reading.compare(_, _) returned :same(again) {
      again.original.path == pair.original.path
        and again.found.path == pair.found.path
        and again.found.identity != again.original.identity
    }
  }

  var original = folders.open(:card, pair.original), found = folders.open(:archive, pair.found)
  if found.entry.identity == original.entry.identity { fail changed(pair, :archive) }
  comparison = reading.compare(edit original, edit found)
  bytes_read += found.bytes_read
  if comparison is :differs(_) { fail changed(pair, suspect) }
}

fn changed(pair: Match, side: Side) -> Fault {
  Fault { side, path: pair.path_on(side), problem: :changed }
}
