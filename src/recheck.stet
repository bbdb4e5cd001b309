// Looks for the writes that a stamp doesn't show, once the search is over. On tmpfs, a write
// through a mapping may leave a file's times as they were.
import ./reading { Fault, Folders, Match, Side }
import ./search { Findings }
import ./watching { LostTrack, Sighting, Watches }

// Returns what's wrong with each whole match that can no longer be relied on, by its card path.
pub fn find_faults(folders: Folders, edit findings: Findings) -> Map<Text, Fault> fails LostTrack {
  pairs = findings.matches.values().filter(pair => pair.is_whole())
  var faults = Map<Text, Fault>()

  // Without a watch, a write after the second comparison goes unseen. So the slow ones go first.
  for pair in pairs.sorted_by(pair => -pair.original.stamp.size) {
    suspect = side_that_is(:unwatched, pair, findings.watches) else continue
    compare_again(folders, pair, suspect, edit findings) catch fault {
      faults[pair.original.path] = fault
    }
  }

  // A writer either still has the file, or has let go of it and been reported. The reports come
  // last, so that none can slip between the two.
  for pair in pairs {
    folders.check_no_writer(pair.original, pair.found) catch fault {
      faults[pair.original.path] = fault
    }
  }

  findings.watches.catch_up()
  for pair in pairs {
    side = side_that_is(:disturbed, pair, findings.watches) else continue
    _ = faults.get_or_insert(pair.original.path, changed(pair, side))
  }

  faults
}

// Returns the card's side if both are.
fn side_that_is(sighting: Sighting, pair: Match, watches: Watches) -> Side? {
  Side.all.first_where(side => watches.sighting(side, pair.path_on(side)) == sighting)
}

// A difference doesn't say which file was written, so it's put down to `suspect`.
fn compare_again(folders: Folders, pair: Match, suspect: Side, edit findings: Findings)
    fails Fault {
  var original = folders.open(:card, pair.original), found = folders.open(:archive, pair.found)
  comparison = reading.compare(edit original, edit found)
  findings.archive_bytes_read += found.bytes_read
  if comparison is :differs(_) { fail changed(pair, suspect) }
}

fn changed(pair: Match, side: Side) -> Fault {
  Fault { side, path: pair.path_on(side), problem: :changed }
}
