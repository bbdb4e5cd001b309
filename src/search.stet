// Looks for copies of the card's files, by size, then by samples, and then in full.
import io
import ./index { Difference, FileNumber, Index }
import ./listing { Entry, Identity }
import ./reading { Fault, Match, Side, Source, block_size }

// Sampling a file of this size would read most of it anyway.
const small_file_size = 3 * block_size

// Each one costs a sample of every later candidate that gets that far.
const max_trouble_spots = 8

pub data Folders { card: io.Folder, archive: io.Folder }

pub data Findings {
  matches: Map<Text, Match> = Map(),  // by the card file's path
  faults: List<Fault> = [],
  archive_files_opened: Int = 0,
  archive_bytes_read: Int = 0,
}

// A search for some of the card's files. The index has those that are still wanted.
type Search {
  originals: List<Entry> = [],
  index: Index = Index(),
  // Where full comparisons have lately failed. Edited copies tend to differ in the same place.
  trouble_spots: List<Size> = [],
  // An archive of snapshots has many hard links to each file, and one try is enough.
  tried: Set<Identity> = Set(),
}

fn Folders.open(self, side: Side, entry: Entry) -> Source fails Fault {
  match side {
    :card => Source.open(@card, side, entry)
    :archive => Source.open(@archive, side, entry)
  }
}

// Returns the card files that can be opened, and records a fault for each of the others.
pub fn readable(folders: Folders, originals: [Entry], edit findings: Findings) -> List<Entry> {
  var opened = List<Entry>()
  for original in originals {
    _ = folders.open(:card, original) catch fault {
      findings.faults.push(fault)
      continue
    }

    opened.push(original)
  }

  opened
}

// Finds a whole copy among `candidates` for each of `originals` that has one.
pub fn find_copies(
  folders: Folders,
  originals: [Entry],
  candidates: [Entry],
  edit findings: Findings,
) {
  by_size = originals.group_by(original => original.stamp.size)
  candidates_by_size = candidates
    .filter(candidate => by_size.has(candidate.stamp.size))
    .group_by(candidate => candidate.stamp.size)

  for size, wanted in by_size {
    lookalikes = candidates_by_size.get(size) else continue
    var search = Search {}
    for original in wanted { search.add(folders, original, edit findings) }
    for candidate in likeliest_first(lookalikes, wanted) {
      search.try_candidate(folders, candidate, edit findings)
    }
  }
}

// A search ends once it has found everything, so a good order saves reading. Copies often keep
// their original's time or name, and the newest files are the likeliest to be from this card.
fn likeliest_first(candidates: [Entry], originals: [Entry]) -> List<Entry> {
  times = Set.of(originals.map(original => original.stamp.modified.seconds))
  names = Set.of(originals.map(original => Text(original.name())))
  candidates.reversed()
    .sorted_by(
      candidate => (
        times.has(candidate.stamp.modified.seconds),
        names.has(candidate.name()),
        candidate.stamp.changed.seconds,
      )
    )
    .reversed()
}

// Makes a card file wanted. This reads only the card.
fn Search.add(edit self, folders: Folders, original: Entry, edit findings: Findings) {
  file = @originals.size
  @originals.push(original)
  @place(folders, file, edit findings) catch fault { findings.faults.push(fault) }
}

fn Search.place(edit self, folders: Folders, file: FileNumber, edit findings: Findings)
    fails Fault {
  var new = folders.open(:card, @originals[file])
  while @index.neighbor(at => new.byte_at(at)) is some(neighbor) {
    difference = difference_from(edit new, folders, @originals[neighbor]) catch fault {
      if fault.path == new.entry.path { fail fault }
      @give_up(neighbor, fault, edit findings)
      continue
    }

    if difference is some(found) {
      if not @index.add_beside(file, neighbor, found) { fail new.fault(:changed) }
    } else {
      @index.add_twin(file, neighbor)
    }

    return
  }

  @index.add_first(file)
}

// Returns none if the two card files have the same contents.
fn difference_from(edit new: Source, folders: Folders, other: Entry) -> Difference? fails Fault {
  var neighbor = folders.open(:card, other)
  at = reading.first_difference(edit new, edit neighbor) else {
    if new.size() == neighbor.size() { return none }
    min(new.size(), neighbor.size())
  }

  Difference { at, new_byte: new.byte_at(at), neighbor_byte: neighbor.byte_at(at) }
}

fn Search.give_up(edit self, file: FileNumber, take fault: Fault, edit findings: Findings) {
  @index.remove(file)
  findings.faults.push(fault)
}

fn Search.try_candidate(edit self, folders: Folders, entry: Entry, edit findings: Findings) {
  if @index.is_empty() or @tried.has(entry.identity) { return }

  var candidate = folders.open(:archive, entry) catch fault {
    findings.faults.push(fault)
    return
  }

  @tried.add(entry.identity)
  @match_all(folders, edit candidate, edit findings) catch fault { findings.faults.push(fault) }
  findings.archive_files_opened += 1
  findings.archive_bytes_read += candidate.bytes_read
}

// Records each wanted file that the candidate matches. Fails if the candidate is at fault.
fn Search.match_all(edit self, folders: Folders, edit candidate: Source, edit findings: Findings)
    fails Fault {
  while @index.suspect(candidate.size(), at => candidate.byte_at(at)) is some(file) {
    outcome = @confirm(folders, file, edit candidate) catch fault {
      if fault.side == :archive { fail fault }
      @give_up(file, fault, edit findings)
      continue
    }

    found = outcome else return
    findings.matches[found.original.path] = found
    @index.remove(file)
  }
}

fn Search.confirm(edit self, folders: Folders, file: FileNumber, edit candidate: Source) -> Match?
    fails Fault {
  var original = folders.open(:card, @originals[file])
  if not reading.samples_agree(edit original, edit candidate, @spots(candidate.size())) {
    return none
  }

  original.check_no_writer(folders.card)
  candidate.check_no_writer(folders.archive)
  match reading.compare(edit original, edit candidate) {
    :same(found) => found
    :differs(at) => {
      @trouble_spots.insert(0, at)
      @trouble_spots.truncate(max_trouble_spots)
      none
    }
  }
}

// Where to sample a candidate before reading all of it. The end gives away a copy that was made
// at its full size and never filled.
fn Search.spots(self, size: Size) -> List<Size> {
  if size <= small_file_size { [] } else { [0] + @trouble_spots + [size - 1, size / 2] }
}
