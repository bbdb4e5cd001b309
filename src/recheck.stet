// Looks for the writes that a stamp doesn't show, once the search is over. On tmpfs, a write
// through a mapping may leave a file's times as they were.
import ./reading { Fault, Folders, Side }
import ./search { Findings }
import ./watching { LostTrack }

// Returns what's wrong with each whole match that can no longer be relied on, by its card path.
pub fn find_faults(folders: Folders, edit findings: Findings) -> Map<Text, Fault> fails LostTrack {
  pairs = findings.matches.values().filter(pair => pair.is_whole())
  var faults = Map<Text, Fault>()

  // A writer either still has the file, or has let go of it and been reported. The reports come
  // last, so that none can slip between the two.
  for pair in pairs {
    folders.check_no_writer(pair.original, pair.found) catch fault {
      faults[pair.original.path] = fault
    }
  }

  findings.watches.catch_up()
  for pair in pairs {
    for (side, entry) in [(Side.archive, pair.found), (Side.card, pair.original)] {
      if findings.watches.sighting(side, entry.path) == :disturbed {
        _ = faults.get_or_insert(pair.original.path, Fault {
          side,
          path: entry.path,
          problem: :changed,
        })
      }
    }
  }

  faults
}
