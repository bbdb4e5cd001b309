// Looks for the writes that a stamp doesn't show, once the search is over. On tmpfs, a write
// through a mapping may leave a file's times as they were.
import ./reading { Fault, Folders }
import ./search { Findings }

// Returns what's wrong with each whole match that can no longer be relied on, by its card path.
pub fn find_faults(folders: Folders, findings: Findings) -> Map<Text, Fault> {
  pairs = findings.matches.values().filter(pair => pair.is_whole())
  var faults = Map<Text, Fault>()
  for pair in pairs {
    folders.check_no_writer(pair.original, pair.found) catch fault {
      faults[pair.original.path] = fault
    }
  }

  faults
}
