// Looks for copies of the card's files, by size, then by samples, and then in full.
import ./ignoring { Ignored }
import ./index { Difference, FileNumber, Index }
import ./listing { Entry, Identity }
import ./patterns { Pattern }
import ./reading { Fault, Folders, Match, Side, Source, block_size }
import ./watching { Watches }

// Sampling a file of this size would read most of it anyway.
const small_file_size = 3 * block_size

// Each one costs a sample of every later candidate that gets that far.
const max_telling_spots = 8

pub data Findings {
  watches: Watches,
  matches: Map<Text, Match> = Map(),    // by the card file's path
  ignored: Map<Text, Ignored> = Map(),  // likewise
  covered_shots: Set<Text> = Set(),     // the card files that a pattern covers, and doesn't excuse
  faults: List<Fault> = [],
  archive_files_opened: Set<Identity> = Set(),
  archive_bytes_read: Int = 0,
}

// A search for some of the card's files. The index has those that are still wanted.
type Search {
  originals: List<Entry> = [],
  index: Index = Index(),
  // Where files have lately been found to differ. Lookalikes tend to differ in the same places.
  telling_spots: List<Size> = [],
  // An archive of snapshots has many hard links to each file, and one try is enough.
  tried: Set<Identity> = Set(),
}

// Each new match was compared in full, and is one of `candidates`.
pub spec fn adds_only_compared(
  later: Map<Text, Match>,
  earlier: Map<Text, Match>,
  candidates: [Entry],
) -> Bool {
  every path, pair in later {
    earlier.get(path) == pair
      or (reading.was_compared(pair) and any entry in candidates { entry.path == pair.found.path })
  }
}

// Returns those of `originals` that aren't ignored, and have neither a match nor a fault.
pub fn Findings.unsettled(self, originals: [Entry]) -> List<Entry> {
  faulty = Set.of(@faults_on(:card).map(fault => fault.path))
  originals.filter(
    original => not (@matches.has(original.path)
      or @ignored.has(original.path)
      or faulty.has(original.path))
  )
}

pub fn Findings.faults_on(self, side: Side) -> List<Fault> {
  @faults.filter(fault => fault.side == side)
}

// Records a fault for each card file that can't be opened, even if nothing is compared with it.
pub fn survey_card(folders: Folders, originals: [Entry], edit findings: Findings) {
  for original in originals {
    _ = folders.open(:card, original) catch fault { findings.faults.push(fault) }
  }
}

// Takes the files that `rules` excuse out of the search. This reads only the card.
pub fn set_aside(folders: Folders, originals: [Entry], rules: [Pattern], edit findings: Findings) {
  claim every path, file in findings.ignored {
    ignoring.was_ruled_on(file, folders.card, rules) or (old findings.ignored).get(path) == file
  }

  for original in originals {
    ruling = ignoring.rule_on(folders, original, rules) catch fault {
      findings.faults.push(fault)
      continue
    }

    match ruling {
      :uncovered => {}
      :shot => findings.covered_shots.add(original.path)
      :ignored(file) => findings.ignored[original.path] = file
    }
  }
}

// Finds a whole copy among `candidates` for each of `originals` that has one.
pub fn find_copies(
  folders: Folders,
  originals: [Entry],
  candidates: [Entry],
  edit findings: Findings,
) {
  claim adds_only_compared(findings.matches, old findings.matches, candidates)

  by_size = originals.group_by(original => original.stamp.size)
  candidates_by_size = candidates
    .filter(candidate => by_size.has(candidate.stamp.size))
    .group_by(candidate => candidate.stamp.size)

  for size, wanted in by_size {
    invariant adds_only_compared(findings.matches, old findings.matches, candidates)

    lookalikes = candidates_by_size.get(size) else continue
    prove every entry in lookalikes { candidates.has(entry) }
    var search = Search {}
    for original in wanted { search.add(folders, original, edit findings) }
    for candidate in likeliest_first(lookalikes, wanted) {
      invariant adds_only_compared(findings.matches, old findings.matches, candidates)

      prove candidates.has(candidate)
      search.try_candidate(folders, candidate, edit findings)
    }
  }
}

// Returns the path of a candidate that's a whole copy of one of `originals`. No verdict may rest on
// it, since it isn't watched, and nothing is kept of what was read or what went wrong.
pub fn any_copy(folders: Folders, originals: [Entry], candidates: [Entry]) -> Text? {
  if candidates.is_empty() { return none }

  var findings = Findings { watches: Watches.off() }
  find_copies(folders, originals, candidates, edit findings)
  findings.matches.values().first()?.found.path
}

// Finds the longest candidate that's the start of each of `originals`. Any smaller file could be
// one, so each costs a sample until the search ends.
pub fn find_cut_short(
  folders: Folders,
  originals: [Entry],
  candidates: [Entry],
  edit findings: Findings,
) {
  claim adds_only_compared(findings.matches, old findings.matches, candidates)

  if originals.is_empty() { return }

  // A card file joins the search once the candidates are shorter than it is.
  var search = Search {}, waiting = originals.sorted_by(original => original.stamp.size)
  for position in longest_first(candidates) {
    candidate = candidates[position]
    if candidate.stamp.size == 0 { break }
    while waiting.last() is some(original) and original.stamp.size > candidate.stamp.size {
      search.add(folders, original, edit findings)
      _ = waiting.pop()
    }

    search.try_candidate(folders, candidate, edit findings)
  }

  find_emptied(folders, findings.unsettled(originals), candidates, edit findings)
}

// Returns positions, to save copying what may be millions of entries.
fn longest_first(candidates: [Entry]) -> List<Size> {
  List.filled_by(candidates.size, at => Size(at)).sorted_by(at => -candidates[at].stamp.size)
}

// An empty file is the start of every file, so only its name can tie it to one.
fn find_emptied(
  folders: Folders,
  originals: [Entry],
  candidates: [Entry],
  edit findings: Findings,
) {
  claim adds_only_compared(findings.matches, old findings.matches, candidates)

  empty = candidates.filter(candidate => candidate.stamp.size == 0)
  by_name = Map.of(empty, candidate => (Text(candidate.name()), candidate))
  for original in originals {
    candidate = by_name.get(original.name()) else continue
    var search = Search {}
    search.add(folders, original, edit findings)
    search.try_candidate(folders, candidate, edit findings)
  }
}

// A search ends once it has found everything, so a good order saves reading. Copies often keep
// their original's time or name, and the newest files are the likeliest to be from this card.
fn likeliest_first(candidates: [Entry], originals: [Entry]) -> List<Entry> {
  claim every entry in result { candidates.has(entry) }

  times = Set.of(originals.map(original => original.stamp.modified.seconds))
  names = Set.of(originals.map(original => Text(original.name())))
  candidates.reversed()
    .sorted_by(
      candidate => (
        times.has(candidate.stamp.modified.seconds),
        names.has(candidate.name()),
        candidate.stamp.changed.seconds,
      )
    )
    .reversed()
}

// Makes a card file wanted. This reads only the card.
fn Search.add(edit self, folders: Folders, original: Entry, edit findings: Findings) {
  file = @originals.size
  @originals.push(original)
  @place(folders, file, edit findings) catch fault { findings.faults.push(fault) }
}

fn Search.place(edit self, folders: Folders, file: FileNumber, edit findings: Findings)
    fails Fault {
  var new = folders.open(:card, @originals[file])
  while @index.neighbor(at => new.byte_at(at)) is some(neighbor) {
    difference = difference_from(edit new, folders, @originals[neighbor]) catch fault {
      if fault.path == new.entry.path { fail fault }
      @give_up(neighbor, fault, edit findings)
      continue
    }

    if difference is some(found) {
      if not @index.add_beside(file, neighbor, found) { fail new.fault(:changed) }
      @remember_spot(found.at)
    } else {
      @index.add_twin(file, neighbor)
    }

    return
  }

  @index.add_first(file)
}

// Returns none if the two card files have the same contents.
fn difference_from(edit new: Source, folders: Folders, other: Entry) -> Difference? fails Fault {
  var neighbor = folders.open(:card, other)
  at = reading.first_difference(edit new, edit neighbor) else {
    if new.size() == neighbor.size() { return none }
    min(new.size(), neighbor.size())
  }

  Difference { at, new_byte: new.byte_at(at), neighbor_byte: neighbor.byte_at(at) }
}

fn Search.give_up(edit self, file: FileNumber, take fault: Fault, edit findings: Findings) {
  @index.remove(file)
  findings.faults.push(fault)
}

fn Search.try_candidate(edit self, folders: Folders, entry: Entry, edit findings: Findings) {
  claim adds_only_compared(findings.matches, old findings.matches, [entry])

  if @index.is_empty() or @tried.has(entry.identity) { return }

  var candidate = folders.open(:archive, entry) catch fault {
    findings.faults.push(fault)
    return
  }

  @tried.add(entry.identity)
  @match_all(folders, edit candidate, edit findings) catch fault { findings.faults.push(fault) }
  findings.archive_files_opened.add(entry.identity)
  findings.archive_bytes_read += candidate.bytes_read
}

// Records each wanted file that the candidate matches. Fails if the candidate is at fault.
fn Search.match_all(edit self, folders: Folders, edit candidate: Source, edit findings: Findings)
    fails Fault {
  claim adds_only_compared(findings.matches, old findings.matches, [old candidate.entry])

  while @index.suspect(candidate.size(), at => candidate.byte_at(at)) is some(file) {
    outcome = @confirm(folders, file, edit candidate, edit findings.watches) catch fault {
      if fault.side == :archive { fail fault }
      @give_up(file, fault, edit findings)
      continue
    }

    found = outcome else return
    findings.matches[found.original.path] = found
    @index.remove(file)
  }
}

fn Search.confirm(
  edit self,
  folders: Folders,
  file: FileNumber,
  edit candidate: Source,
  edit watches: Watches,
) -> Match? fails Fault {
  claim candidate.entry == old candidate.entry
  claim if succeeds and result is some(pair) {
    reading.was_compared(pair) and pair.found.path == candidate.entry.path
  }

  var original = folders.open(:card, @originals[file])
  if not reading.samples_agree(edit original, edit candidate, @spots(candidate.size())) {
    return none
  }

  // The watch comes first, so that it sees any writer who gets past the look for one.
  is_whole = candidate.size() == original.size()
  if is_whole { watches.try_out(:archive, candidate.entry.path) }
  folders.check_no_writer(:card, original.entry.path)
  folders.check_no_writer(:archive, candidate.entry.path)
  match reading.compare(edit original, edit candidate) {
    :same(found) => {
      if is_whole { watches.keep() }
      found
    }
    :differs(at) => {
      @remember_spot(at)
      none
    }
  }
}

fn Search.remember_spot(edit self, at: Size) {
  @telling_spots.retain(spot => spot / block_size != at / block_size)
  @telling_spots.insert(0, at)
  @telling_spots.truncate(max_telling_spots)
}

// Where to sample a candidate before reading all of it. The end gives away a copy that was made
// at its full size and never filled.
fn Search.spots(self, size: Size) -> List<Size> {
  if size <= small_file_size { [] } else { @telling_spots + [0, size - 1, size / 2] }
}
