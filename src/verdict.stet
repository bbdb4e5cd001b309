// Decides from what the check saw. It reads nothing itself, and doesn't trust the search.
import system { FsError }
import ./ignoring { Ignored }
import ./listing { Entry, Identity, Listing, Problem, Stamp }
import ./reading { Fault, Match }

// The maps and the set are by the path of a card file, apart from `unsaved`.
pub data Evidence {
  card: Listing,        // from before any file was read
  card_after: Listing,  // from after the last read
  matches: Map<Text, Match> = Map(),
  copies_after: Map<Text, Stamp> = Map(),  // each match's archive file, after the last read
  ignored: Map<Text, Ignored> = Map(),
  covered_shots: Set<Text> = Set(),
  problems: Map<Text, Problem> = Map(),
  late_faults: Map<Text, Fault> = Map(),  // of a match or an ignored file, since it was read
  unsaved: Map<Text, FsError> = Map(),    // why a copy may not be on its disk, by its own path
  links: Map<Text, Text> = Map(),
}

// A Text with no label is a path in the archive.
pub type Status =
  | held(Text)
  | ignored(pattern: Text)
  | absent
  | absent_shot
  | cut_short(Text, kept: Size, whole: Size)
  | link_only(Text)
  | copy_changed(Text)
  | not_saved(Text, FsError)
  | unreadable(FsError)
  | hidden
  | changed
  | open_for_writing
  | appeared
  | not_a_file

pub data Line { path: Text, status: Status }

// How a report's last line begins. That's also how a save knows an earlier report.
pub const safe_mark = "SAFE to wipe: "
pub const unsafe_mark = "UNSAFE to wipe: "

pub fn is_safe(lines: [Line]) -> Bool {
  claim result
    == ((any line in lines { line.status is :held(_) })
      and every line in lines { line.status is :held(_) | :ignored(_) })

  lines.any(line => line.status is :held(_))
    and lines.all(line => line.status is :held(_) | :ignored(_))
}

// The file was read without trouble, and all of it matched a file that's none of the card's, that
// hasn't changed since, and that rests on no failed flush.
spec fn has_copy(entry: Entry, evidence: Evidence) -> Bool {
  entry.stamp.kind == :file
    and not evidence.problems.has(entry.path)
    and not evidence.late_faults.has(entry.path)
    and evidence.matches.get(entry.path) is some(pair)
    and pair.original.path == entry.path
    and pair.original.stamp == entry.stamp
    and pair.found.stamp.size == entry.stamp.size
    and evidence.copies_after.get(entry.path) == pair.found.stamp
    and not evidence.unsaved.has(pair.found.path)
    and pair.found.identity != pair.original.identity
    and every other in evidence.card.entries { other.identity != pair.found.identity }
    and every _, file in evidence.ignored { file.entry.identity != pair.found.identity }
}

// The file was ruled to be ignored by this pattern, and nothing has been found wrong with it.
spec fn is_excused(entry: Entry, evidence: Evidence, pattern: Str) -> Bool {
  entry.stamp.kind == :file
    and not evidence.problems.has(entry.path)
    and not evidence.late_faults.has(entry.path)
    and evidence.ignored.get(entry.path) is some(file)
    and file.entry.path == entry.path
    and file.entry.stamp == entry.stamp
    and file.pattern == pattern
}

spec fn is_listed_as_ignored(entry: Entry, evidence: Evidence, lines: [Line]) -> Bool {
  any line in lines {
    line.path == entry.path
      and line.status is :ignored(pattern)
      and is_excused(entry, evidence, pattern)
  }
}

spec fn has_problem(lines: [Line]) -> Bool {
  any line in lines { line.status is not (:held(_) | :ignored(_)) }
}

// Returns a line for each file on the card, and for anything else there that's in doubt.
pub fn judge(evidence: Evidence) -> List<Line> {
  // Nothing on the card was unreadable.
  claim if is_safe(result) {
    evidence.card.unreadable.is_empty() and evidence.card_after.unreadable.is_empty()
  }

  // Nothing on the card changed, went or appeared.
  claim if is_safe(result) {
    every entry in evidence.card.entries {
      any later in evidence.card_after.entries {
        later.path == entry.path and later.stamp == entry.stamp
      }
    }
  }

  claim if is_safe(result) {
    every later in evidence.card_after.entries {
      any entry in evidence.card.entries { entry.path == later.path }
    }
  }

  // Wiping the card loses nothing but folders, and the files that are listed as ignored.
  claim if is_safe(result) {
    every entry in evidence.card.entries {
      entry.stamp.kind == :folder
        or has_copy(entry, evidence)
        or is_listed_as_ignored(entry, evidence, result)
    }
  }

  // At least one file is held.
  claim if is_safe(result) {
    any entry in evidence.card.entries { has_copy(entry, evidence) }
  }

  on_card = identities_on(evidence.card, evidence.ignored)
  listed = Set.of(evidence.card.entries.map(entry => entry.path))
  stamps_after = Map.of(evidence.card_after.entries, entry => (entry.path, entry.stamp))

  var lines = List<Line>()
  for at, entry in evidence.card.entries {
    invariant has_problem(lines) or every done in evidence.card.entries[..at] {
      stamps_after.get(done.path) == done.stamp
        and (done.stamp.kind == :folder
          or has_copy(done, evidence)
          or is_listed_as_ignored(done, evidence, lines))
    }

    invariant (every line in lines { line.status is not :held(_) })
      or any done in evidence.card.entries { has_copy(done, evidence) }

    if stamps_after.get(entry.path) != entry.stamp {
      lines.push(Line { path: entry.path, status: :changed })
    } else if entry.stamp.kind != :folder {
      lines.push(Line { path: entry.path, status: status_of(entry, evidence, on_card) })
    }
  }

  spec first_lines = lines
  for at, entry in evidence.card_after.entries {
    invariant has_problem(lines)
      or (lines == first_lines
        and every done in evidence.card_after.entries[..at] { listed.has(done.path) })

    if not listed.has(entry.path) { lines.push(Line { path: entry.path, status: :appeared }) }
  }

  spec earlier_lines = lines
  for at, failure in evidence.card.unreadable + evidence.card_after.unreadable {
    invariant has_problem(lines) or (at == 0 and lines == earlier_lines)

    lines.push(Line { path: failure.path, status: status_for(failure.problem) })
  }

  lines
}

fn status_of(entry: Entry, evidence: Evidence, on_card: Set<Identity>) -> Status {
  claim if result is :held(_) and has_every_identity(on_card, evidence.card, evidence.ignored) {
    has_copy(entry, evidence)
  }

  claim if result is :ignored(pattern) { is_excused(entry, evidence, pattern) }

  if not entry.is_file() { return :not_a_file }
  if evidence.problems.get(entry.path) is some(problem) { return status_for(problem) }

  if evidence.ignored.get(entry.path) is some(file) {
    if file.entry.path != entry.path or file.entry.stamp != entry.stamp { return :changed }
    if evidence.late_faults.get(entry.path) is some(fault) { return status_for(fault.problem) }
    return :ignored(file.pattern)
  }

  matched = evidence.matches.get(entry.path) else {
    if evidence.links.get(entry.path) is some(link) { return :link_only(link) }
    return if evidence.covered_shots.has(entry.path) { :absent_shot } else { :absent }
  }

  (original, found) = (matched.original, matched.found)
  if original.path != entry.path or original.stamp != entry.stamp {
    :changed
  } else if is_link(matched, on_card) {
    :link_only(found.path)
  } else if evidence.late_faults.get(entry.path) is some(fault) {
    if fault.side == :card { status_for(fault.problem) } else { :copy_changed(found.path) }
  } else if evidence.copies_after.get(entry.path) != found.stamp {
    :copy_changed(found.path)
  } else if not matched.is_whole() {
    :cut_short(found.path, found.stamp.size, entry.stamp.size)
  } else if evidence.unsaved.get(found.path) is some(reason) {
    :not_saved(found.path, reason)
  } else {
    :held(found.path)
  }
}

spec fn has_every_identity(
  identities: Set<Identity>,
  card: Listing,
  ignored: Map<Text, Ignored>,
) -> Bool {
  (every entry in card.entries { identities.has(entry.identity) })
    and every _, file in ignored { identities.has(file.entry.identity) }
}

// FAT may have renumbered a file since it was listed. Any other file gives that away by matching
// itself, but an ignored one isn't compared, so the identity that it was opened with counts too.
pub fn identities_on(card: Listing, ignored: Map<Text, Ignored>) -> Set<Identity> {
  claim has_every_identity(result, card, ignored)
  claim every identity in result {
    (any entry in card.entries { entry.identity == identity })
      or any _, file in ignored { file.entry.identity == identity }
  }

  var identities = card.identities()
  for _, file in ignored { identities.add(file.entry.identity) }
  identities
}

// Whether what was found is one of the card's own files.
pub fn is_link(pair: Match, on_card: Set<Identity>) -> Bool {
  pair.found.identity == pair.original.identity or on_card.has(pair.found.identity)
}

table status_for(problem: Problem) -> Status {
  :unreadable(reason) => :unreadable(reason)
  :hidden             => :hidden
  :changed            => :changed
  :open_for_writing   => :open_for_writing
}
