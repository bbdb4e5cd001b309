// The terms of the claims in check.stet. None of this runs.
part of check

spec fn was_opened(folder: io.Folder, path: Path) -> Bool {
  any io.Folder.open_to_read(named) returned opened { named == path and opened == folder }
}

spec fn has_identity(folder: io.Folder, identity: Identity) -> Bool {
  any listing.look_up(asked, path) returned found {
    asked == folder and path == "" and found.identity == identity
  }
}

// `folder` was opened by `path`, and is the same folder as `searched`.
spec fn was_opened_again(folder: io.Folder, path: Path, searched: io.Folder) -> Bool {
  was_opened(folder, path) and any listing.look_up(asked, below) returned top {
    asked == searched and below == "" and has_identity(folder, top.identity)
  }
}

// `found` is a listing of the folder at `path`, by the card's rules, which skip nothing.
spec fn was_listed(found: Listing, path: Path) -> Bool {
  any listing.list(top, tree) returned listed {
    listed == found and tree is :card and was_opened(top, path)
  }
}

// A watch was asked for on each file in a listing of the card.
spec fn is_card_watched(card_path: Path) -> Bool {
  any Watches.keep_card(_, originals) returned _ {
    any listing.list returned card { was_listed(card, card_path) and originals == card.files() }
  }
}

// What was found is whole, and is none of the card's files.
spec fn is_copy(pair: Match, card: Listing, ignored: Map<Text, Ignored>) -> Bool {
  pair.found.stamp.size == pair.original.stamp.size
    and pair.found.identity != pair.original.identity
    and every entry in card.entries { entry.identity != pair.found.identity }
    and every _, file in ignored { file.entry.identity != pair.found.identity }
}

// The evidence has the listing that the search began from, and the real last looks.
spec fn has_real_looks(evidence: Evidence, card_path: Path, archive_path: Path) -> Bool {
  was_listed(evidence.card, card_path)
    and (any Watches.keep_card(_, originals) returned _ { originals == evidence.card.files() })
    and (any search.survey_card(_, originals, _) returned _ { originals == evidence.card.files() })
    and any recheck.find_faults_and_reflush(folders, findings, _) returned faults {
      was_opened(folders.card, card_path)
        and was_opened(folders.archive, archive_path)
        and identical(findings.matches, evidence.matches)
        and identical(findings.ignored, evidence.ignored)
        and identical(faults, evidence.late_faults)
        and (any list_again(path, searched) returned listed {
          path == card_path and searched == folders.card and listed == evidence.card_after
        })
        and any look_at_copies(path, searched, matches) returned stamps {
          path == archive_path
            and searched == folders.archive
            and identical(matches, evidence.matches)
            and identical(stamps, evidence.copies_after)
        }
    }
}

// Nothing is a match unless it was compared in full.
spec fn were_matches_compared(evidence: Evidence) -> Bool {
  every _, pair in evidence.matches { reading.was_compared(pair) }
}

// No copy is in a trash folder, whether it's whole or cut short.
spec fn are_matches_outside_trash(evidence: Evidence) -> Bool {
  not listing.names_had_no_slash()
    or every _, pair in evidence.matches { not listing.is_in_trash(pair.found.path) }
}

// Nothing is ignored unless it was ruled so, on this card and by these patterns.
spec fn were_ignored_ruled_on(evidence: Evidence, card_path: Path, rules: [Pattern]) -> Bool {
  any search.set_aside(folders, _, _, _) returned _ {
    was_opened(folders.card, card_path)
      and every _, file in evidence.ignored { ignoring.was_ruled_on(file, folders.card, rules) }
  }
}

// Each copy has been flushed, with the folders that lead to it, or is on record as not saved.
spec fn are_flushes_accounted_for(evidence: Evidence, archive: io.Folder) -> Bool {
  every _, pair in evidence.matches {
    not is_copy(pair, evidence.card, evidence.ignored)
      or evidence.unsaved.has(pair.found.path)
      or flushing.was_saved(archive, pair.found.path)
  }
}

spec fn were_copies_flushed(evidence: Evidence, archive_path: Path) -> Bool {
  any flush_copies(archive, _, _, _) returned _ {
    was_opened(archive, archive_path) and are_flushes_accounted_for(evidence, archive)
  }
}

spec fn was_found_off_card(place: Place, card: Listing, card_path: Path) -> Bool {
  any Place.is_on_card(asked, path, identities) returned false {
    asked == place
      and path == card_path
      and every entry in card.entries { identities.has(entry.identity) }
  }
}

// The report's place was found to be off the card, and no match is a file that the save displaces.
spec fn outlasts_save(evidence: Evidence, card_path: Path, place: Place) -> Bool {
  was_found_off_card(place, evidence.card, card_path)
    and any Place.displaced_in(asked, _, _) returned displaced {
      asked == place and every _, pair in evidence.matches {
        every file in displaced { file.entry.path != pair.found.path }
      }
    }
}

spec fn is_first_folder() -> Bool { io.Folder.open_to_read never called }

spec fn have_stamps_settled() -> Bool { reading.let_stamps_settle returned _ }

spec fn has_looked_for_writers() -> Bool {
  recheck.look_for_writers called or Watches.catch_up called
}

spec fn has_looked_at_stamps() -> Bool { look_at_copies called or list_again called }
