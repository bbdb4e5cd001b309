// The whole check: list both trees, search, flush the copies, and then look again to see that
// nothing has changed.
part check_claims

import io
import system { Disk }
import ./flushing { Flushes }
import ./ignoring { Ignored }
import ./links
import ./listing { Entry, Identity, Listing, Problem, Stamp, Unreadable }
import ./patterns { Pattern }
import ./reading { Folders, Match }
import ./recheck
import ./saving { CantSave, Displaced, Place }
import ./search { Findings }
import ./verdict { Evidence, Line }
import ./watching { Watches }

// Why there's no verdict.
pub table Refusal | message: LogLine {
  no_files        | "there are no files in the card folder. Is the card mounted?"
  all_ignored     | "every file on the card is ignored, so nothing was checked"
  archive_on_card | "the archive is the card folder, or is inside it"
  lost_track      | "couldn't tell whether files were written during the check. Run it again"
}

pub type Hindrance = trash | problem(Problem)

// A part of the archive that wasn't searched.
pub data NotSearched { path: Text, why: Hindrance }

pub data Outcome {
  lines: List<Line>,
  not_searched: List<NotSearched>,
  shares_disk: Bool,  // whether any copy is on the same file system as its original
  archive_files: Int,
  archive_files_opened: Int,
  archive_bytes_read: Int,
}

// The card and the archive, as they were listed before anything in them was read.
data Trees {
  card_path: Path,
  archive_path: Path,
  folders: Folders,
  card: Listing,
  originals: List<Entry>,  // the card's files
  archive: Listing,
  candidates: List<Entry>,     // the archive's files that may count as copies
  displaced: List<Displaced>,  // those that may not, because of where the report is to be saved
}

// A quick check doesn't look for copies that are cut short. If the report is to be saved, the
// outcome has to stay true afterward, so it rests on nothing that's in `report_place`.
pub fn run(
  card_path: Path,
  archive_path: Path,
  is_quick: Bool,
  rules: [Pattern] = [],
  report_place: read Place? = none,
) -> Outcome fails io.Error | Refusal | CantSave {
  // The outcome has the lines of one judgment, and what's judged is what was really seen.
  claim verdict.judge.calls.size <= 1
  claim if succeeds {
    any verdict.judge(_) returned lines { result.lines == lines }
  }

  claim before verdict.judge(evidence) { has_real_looks(evidence, card_path, archive_path) }
  claim before verdict.judge(evidence) { were_matches_compared(evidence) }
  claim before verdict.judge(evidence) { are_matches_outside_trash(evidence) }
  claim before verdict.judge(evidence) { were_ignored_ruled_on(evidence, card_path, rules) }
  claim before verdict.judge(evidence) { were_copies_flushed(evidence, archive_path) }
  claim before verdict.judge(evidence) {
    if report_place is some(place) { outlasts_save(evidence, card_path, place) }
  }

  // Each original is read from the card, and each copy from the archive.
  claim before reading.Source.open(top, side, _) {
    was_opened(top, if side == :card { card_path } else { archive_path })
  }

  claim before reading.compare(left, right) { left.side == :card and right.side == :archive }

  // The card's watches come before anything that can take long. All the reading comes after the
  // wait for fresh stamps, and the last looks come after all the reading and flushing.
  claim before io.Folder.open_to_read(_) { is_first_folder() or is_card_watched(card_path) }
  claim before reading.let_stamps_settle(_, _) { is_card_watched(card_path) }
  claim before io.File.read_exact(_, _, _) { have_stamps_settled() and not has_looked_at_stamps() }
  claim before Disk.sync(_, _) { not has_looked_for_writers() and not has_looked_at_stamps() }

  (trees, watches) = list_trees(card_path, archive_path, report_place)
  var findings = Findings { watches }
  find_whole_copies(trees, rules, edit findings)
  links_back = explain_missing(trees, is_quick, edit findings)

  // No candidate is displaced or in a trash folder, so this shows that no copy is.
  prove every _, pair in findings.matches {
    any entry in trees.candidates { entry.path == pair.found.path }
  }

  lines = verdict.judge(flush_and_look_again(trees, links_back, edit findings))
  if lines.all(line => line.status is :ignored(_)) { fail Refusal.all_ignored }
  Outcome.of(lines, trees, findings)
}

// Also starts the card's watches, as soon as it's listed.
fn list_trees(card_path: Path, archive_path: Path, report_place: read Place?) -> (Trees, Watches)
    fails io.Error | Refusal | CantSave {
  claim if succeeds and report_place is some(place) {
    was_found_off_card(place, result.0.card, card_path)
  }

  card_top = io.Folder.open_to_read(card_path)
  card = listing.list(card_top, :card)
  originals = card.files()
  var watches = Watches(card_path, archive_path)
  watches.keep_card(originals)

  folders = Folders { card: card_top, archive: io.Folder.open_to_read(archive_path) }
  if card.has_only_folders() { fail Refusal.no_files }
  on_card = card.identities()
  if on_card.has(listing.look_up(folders.archive, "").identity) { fail Refusal.archive_on_card }
  report_place?.check_off_card(card_path, on_card)

  archive = listing.list(folders.archive, :archive(on_card))
  displaced = report_place?.displaced_in(archive, originals) else []
  candidates = archive.entries.filter(
    entry => entry.is_file()
      and not on_card.has(entry.identity)
      and displaced.all(file => file.entry.path != entry.path)
  )

  trees = Trees {
    card_path,
    archive_path,
    folders,
    card,
    originals,
    archive,
    candidates,
    displaced,
  }

  (trees, watches)
}

// Looks for a copy of each card file that can be opened, and that `rules` don't excuse.
fn find_whole_copies(trees: Trees, rules: [Pattern], edit findings: Findings)
    fails Refusal | CantSave {
  claim search.adds_only_compared(findings.matches, old findings.matches, trees.candidates)
  claim if succeeds {
    (any search.survey_card(_, surveyed, _) returned _ { surveyed == trees.originals })
      and any search.set_aside(asked, _, _, _) returned _ { asked == trees.folders }
  }

  claim every path, file in findings.ignored {
    ignoring.was_ruled_on(file, trees.folders.card, rules)
      or (old findings.ignored).get(path) == file
  }

  (folders, originals) = (trees.folders, trees.originals)
  reading.let_stamps_settle(originals, trees.candidates) catch _ { fail Refusal.lost_track }
  search.survey_card(folders, originals, edit findings)
  search.set_aside(folders, findings.unsettled(originals), rules, edit findings)
  search.find_copies(folders, findings.unsettled(originals), trees.candidates, edit findings)
  refuse_if_only_copy(folders, findings.unsettled(originals), trees.displaced)
}

// Fails if the save would displace a copy of one of the files that have no other.
fn refuse_if_only_copy(folders: Folders, missing: [Entry], displaced: [Displaced]) fails CantSave {
  only = search.any_copy(folders, missing, displaced.map(file => file.entry)) else return
  for file in displaced {
    if file.entry.path == only { fail file.if_only_copy }
  }
}

// Looks for what the archive has in place of each missing copy. Returns the links back to the card,
// and adds the copies that are cut short to `findings`.
fn explain_missing(trees: Trees, is_quick: Bool, edit findings: Findings) -> Map<Text, Text> {
  missing = findings.unsettled(trees.originals)
  links_back = links.find(missing, trees.card, trees.archive, trees.archive_path)
  if not is_quick {
    unexplained = missing.filter(original => not links_back.has(original.path))
    search.find_cut_short(trees.folders, unexplained, trees.candidates, edit findings)
  }

  links_back
}

// The flushes come before the looks for changes, which then cover them too.
fn flush_and_look_again(
  trees: Trees,
  take links_back: Map<Text, Text>,
  edit findings: Findings,
) -> Evidence fails Refusal {
  claim if succeeds { are_flushes_accounted_for(result, trees.folders.archive) }

  folders = trees.folders
  var flushes = flush_copies(folders.archive, findings.matches, trees.card, findings.ignored)
  late_faults = recheck.find_faults_and_reflush(folders, edit findings, edit flushes) catch _ {
    fail Refusal.lost_track
  }

  copies_after = look_at_copies(trees.archive_path, folders.archive, findings.matches)
  card_after = list_again(trees.card_path, folders.card)
  Evidence {
    card: trees.card,
    card_after,
    matches: findings.matches,
    copies_after,
    ignored: findings.ignored,
    covered_shots: findings.covered_shots,
    problems: Map.of(findings.faults_on(:card), fault => (fault.path, fault.problem)),
    late_faults,
    unsaved: flushes.unsaved(),
    links: links_back,
  }
}

fn flush_copies(
  archive: io.Folder,
  matches: Map<Text, Match>,
  card: Listing,
  ignored: Map<Text, Ignored>,
) -> Flushes {
  claim every _, pair in matches {
    not is_copy(pair, card, ignored) or result.accounts_for(archive, pair.found.path)
  }

  on_card = verdict.identities_on(card, ignored)
  copies = matches.values().filter(pair => pair.is_whole() and not verdict.is_link(pair, on_card))
  flushing.flush(archive, copies.map(pair => pair.found.path))
}

// Opens a folder afresh, and fails if a disk has been unmounted or the folder replaced. `searched`
// has been open all along, so even FAT hasn't renumbered it.
fn open_again(path: Path, searched: io.Folder) -> io.Folder fails io.Error {
  claim if succeeds { was_opened_again(result, path, searched) }

  identity = listing.look_up(searched, "").identity
  top = io.Folder.open_to_read(path)
  if listing.look_up(top, "").identity != identity { fail top.error("", :changed) }
  top
}

// Leaves out a copy that can't be reached for any reason, so that it doesn't count.
fn look_at_copies(
  archive_path: Path,
  searched: io.Folder,
  matches: Map<Text, Match>,
) -> Map<Text, Stamp> {
  claim every path, stamp in result {
    matches.get(path) is some(pair) and any listing.look_up(top, copy_path) returned now {
      was_opened_again(top, archive_path, searched)
        and copy_path == pair.found.path
        and now.stamp == stamp
    }
  }

  var stamps = Map<Text, Stamp>()
  archive = open_again(archive_path, searched) catch _ { return stamps }
  for path, matched in matches {
    now = listing.look_up(archive, matched.found.path) catch _ { continue }
    stamps[path] = now.stamp
  }

  stamps
}

fn list_again(card_path: Path, searched: io.Folder) -> Listing {
  claim not result.unreadable.is_empty() or any listing.list(top, tree) returned listed {
    listed == result and tree is :card and was_opened_again(top, card_path, searched)
  }

  top = open_again(card_path, searched) catch e {
    return Listing { unreadable: [Unreadable { path: "", problem: :unreadable(e.reason) }] }
  }

  listing.list(top, :card)
}

fn Outcome.of(take lines: List<Line>, trees: Trees, findings: Findings) -> Outcome {
  Outcome {
    lines,
    not_searched: not_searched(trees.archive, findings),
    shares_disk: findings.matches.any(
      (_, pair) => pair.found.stamp.device == pair.original.stamp.device
    ),
    archive_files: trees.candidates.size,
    archive_files_opened: findings.archive_files_opened.size,
    archive_bytes_read: findings.archive_bytes_read,
  }
}

// Returns them in the report's order, and each only once.
fn not_searched(archive: Listing, findings: Findings) -> List<NotSearched> {
  var parts = Set.of(archive.trash.sorted().map(path => NotSearched { path, why: :trash }))
  for failure in archive.unreadable {
    parts.add(NotSearched { path: failure.path, why: :problem(failure.problem) })
  }

  for fault in findings.faults_on(:archive) {
    parts.add(NotSearched { path: fault.path, why: :problem(fault.problem) })
  }

  parts.keys()
}
