// Decides which of the card's files need no copy. Only this module can make an Ignored.
import ./listing { Entry }
import ./patterns { Pattern }
import ./reading { Digest, Fault, Folders }

// Any larger file is a shot, whatever its format.
const max_housekeeping_size = 20_000_000

// How many bytes it takes to know a shot by its start.
const start_size = 197

const jpeg_mark: [u8] = [0xff, 0xd8]
const mxf_mark: [u8] = [0x06, 0x0e, 0x2b, 0x34]

// Evidence that `pattern` excuses a file, which was read to its end. The identity in `entry` is
// that of the file that was really opened.
pub type Ignored { pub readonly entry: Entry, pub readonly pattern: Text, digest: Digest }

// A `shot` is covered, and needs a copy all the same.
pub type Ruling = uncovered | shot | ignored(Ignored)

fn is_shot(size: Size, start: [u8]) -> Bool {
  size > max_housekeeping_size
    or ["II", "MM", "RIFF", "FUJIFILM"].any(mark => start.starts_with(mark))
    or start.starts_with(jpeg_mark)
    or start.starts_with(mxf_mark)
    or (start.size >= 4 and start[4..].starts_with("ftyp"))
    or (start.get(4) == 'G' and start.get(196) == 'G')  // two packets of an AVCHD stream
}

// Reads the start of a file that's covered, and all of one that's ignored.
pub fn rule_on(folders: Folders, entry: Entry, rules: [Pattern]) -> Ruling fails Fault {
  covering = patterns.first_to_cover(rules, entry.path) else return :uncovered

  var file = folders.open(:card, entry)
  start = file.read_start(start_size)
  pattern = if is_shot(file.size(), start) {
    patterns.first_to_spell_out(rules, entry.path) else return :shot
  } else {
    covering
  }

  folders.check_no_writer_on_card(entry.path)
  digest = file.read_rest(start)
  :ignored(Ignored { entry: file.entry, pattern: pattern.text, digest })
}

// Fails unless the file that's now at this path has the bytes that were ruled on.
pub fn Ignored.read_again(self, folders: Folders) fails Fault {
  var file = folders.open(:card, @entry)
  if file.read_rest([]) != @digest { fail file.fault(:changed) }
}
