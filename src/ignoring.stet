// Decides which of the card's files need no copy. Only this module can make an Ignored.
import io
import ./listing { Entry }
import ./patterns { Pattern }
import ./reading { Digest, Fault, Folders }

// Any larger file is a shot, whatever its format.
const max_housekeeping_size = 20_000_000

// How many bytes it takes to know a shot by its start.
const start_size = 197

const jpeg_mark: [u8] = [0xff, 0xd8]
const mxf_mark: [u8] = [0x06, 0x0e, 0x2b, 0x34]

// Evidence that `pattern` excuses a file, which was read to its end. The identity in `entry` is
// that of the file that was really opened.
pub type Ignored { pub readonly entry: Entry, pub readonly pattern: Text, digest: Digest }

// A `shot` is covered, and needs a copy all the same.
pub type Ruling = uncovered | shot | ignored(Ignored)

spec fn has_at(contents: [u8], at: Int, mark: [u8]) -> Bool {
  0 <= at <= contents.size and contents[at..].starts_with(mark)
}

// What a shot is, in terms of the whole file. It shares no constant with the code.
spec fn is_whole_shot(contents: [u8]) -> Bool {
  contents.size > 20_000_000
    or has_at(contents, 0, "II")
    or has_at(contents, 0, "MM")
    or has_at(contents, 0, "RIFF")
    or has_at(contents, 0, "FUJIFILM")
    or has_at(contents, 0, [0xff, 0xd8])
    or has_at(contents, 0, [0x06, 0x0e, 0x2b, 0x34])
    or has_at(contents, 4, "ftyp")
    or (has_at(contents, 4, "G") and has_at(contents, 196, "G"))
}

fn is_shot(size: Size, start: [u8]) -> Bool {
  claim every contents: List<u8> {
    if contents.size == size and start == contents[..min(size, start_size)] {
      result == is_whole_shot(contents)
    }
  }

  size > max_housekeeping_size
    or ["II", "MM", "RIFF", "FUJIFILM"].any(mark => start.starts_with(mark))
    or start.starts_with(jpeg_mark)
    or start.starts_with(mxf_mark)
    or (start.size >= 4 and start[4..].starts_with("ftyp"))
    or (start.get(4) == 'G' and start.get(196) == 'G')  // two packets of an AVCHD stream
}

// Reads the start of a file that's covered, and all of one that's ignored.
pub fn rule_on(folders: Folders, entry: Entry, rules: [Pattern]) -> Ruling fails Fault {
  claim never uses files except [files.read]
  claim if succeeds and result is :ignored(file) {
    file.entry.path == entry.path
      and file.entry.stamp == entry.stamp
      and any rule in rules { rule.text == file.pattern }
  }

  // Whatever the file holds, if it's a shot then its pattern spells out its ending.
  claim every contents: List<u8> {
    if succeeds
        and result is :ignored(file)
        and io.holds(folders.card.name_of(entry.path), contents)
        and is_whole_shot(contents) {
      patterns.spells_out_ending(file.pattern, entry.path)
    }
  }

  covering = patterns.first_to_cover(rules, entry.path) else return :uncovered

  var file = folders.open(:card, entry)
  start = file.read_start(start_size)
  pattern = if is_shot(file.size(), start) {
    patterns.first_to_spell_out(rules, entry.path) else return :shot
  } else {
    covering
  }

  folders.check_no_writer(:card, entry.path)
  digest = file.read_rest(start)
  prove file.entry.path == entry.path and file.entry.stamp == entry.stamp
  :ignored(Ignored { entry: file.entry, pattern: pattern.text, digest })
}

// The file was ignored by a ruling on this card with these patterns, and not in some other way.
pub spec fn was_ruled_on(file: Ignored, card: io.Folder, rules: [Pattern]) -> Bool {
  any rule_on(folders, _, given) returned :ignored(made) {
    made == file and folders.card == card and given == rules
  }
}

// Fails unless the file that's now at this path has the bytes that were ruled on.
pub fn Ignored.read_again(self, folders: Folders) fails Fault {
  var file = folders.open(:card, @entry)
  if file.read_rest([]) != @digest { fail file.fault(:changed) }
}
