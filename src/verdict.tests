import io
import system { FakeDisk }
import ./listing { Unreadable }
import ./reading { Side, Source }

with Fs, Disk, FileInfo, FileControl = FakeDisk.new()

// A card with one file, card/a, which has been compared with the file at `path`.
fn evidence_with(path: Str, contents: [u8]) -> Evidence {
  Fs.write_file("card/a", "abc")
  Fs.write_file(path, contents)
  (here, top) = (io.Folder.open_to_read("."), io.Folder.open_to_read("card"))
  card = listing.list(top, :card)
  var original = Source.open(top, :card, card.files()[0])
  var candidate = Source.open(here, :archive, listing.look_up(here, path))
  :same(matched) = reading.compare(edit original, edit candidate) else panic("they match")
  Evidence {
    card,
    card_after: card,
    matches: Map.of_pairs([("a", matched)]),
    copies_after: Map.of_pairs([("a", matched.found.stamp)]),
  }
}

fn statuses(evidence: Evidence) -> List<Status> { judge(evidence).map(line => line.status) }

test "a whole, separate, unchanged copy is safe" {
  lines = judge(evidence_with("x", "abc"))
  expect lines == [Line { path: "a", status: :held("x") }] and is_safe(lines)
}

test "a match with the card's own file, or with part of it, isn't held" {
  expect statuses(evidence_with("card/a", "abc")) == [:link_only("card/a")]
  expect statuses(evidence_with("x", "ab")) == [:cut_short("x", 2, 3)]
}

test "a card that renumbers its files, as FAT does, is judged the same" {
  (path, expected) = each(("x", Status.held("x")), ("card/a", Status.link_only("card/a")))
  var evidence = evidence_with(path, "abc")
  for edit entry in evidence.card.entries { entry.identity.inode += 1000 }
  expect statuses(evidence) == [expected]
}

test "a failed flush is reported only if there's no other problem" {
  unsaved: Map<Text, FsError> = Map.of_pairs([("x", :full)])
  evidence = Evidence { ..evidence_with("x", "abc"), unsaved }
  expect statuses(evidence) == [:not_saved("x", :full)]
  expect statuses(Evidence { ..evidence, copies_after: Map() }) == [:copy_changed("x")]
  expect statuses(Evidence { ..evidence, card_after: Listing {} }) == [:changed, :changed]

  fault = Fault { side: :card, path: "a", problem: :open_for_writing }
  expect statuses(Evidence { ..evidence, late_faults: Map.of_pairs([("a", fault)]) })
    == [:open_for_writing]
}

test "a match doesn't outweigh a change or a failure" {
  good = evidence_with("x", "abc")
  expect statuses(Evidence { ..good, matches: Map() }) == [:absent]
  expect statuses(Evidence { ..good, copies_after: Map() }) == [:copy_changed("x")]
  expect statuses(Evidence { ..good, card_after: Listing {} }) == [:changed, :changed]
  expect statuses(Evidence { ..good, card: Listing {} }) == [:appeared, :appeared]

  (side, expected) =
    each((Side.card, Status.open_for_writing), (Side.archive, Status.copy_changed("x")))
  late_faults: Map<Text, Fault> =
    Map.of_pairs([("a", Fault { side, path: "", problem: :open_for_writing })])
  expect statuses(Evidence { ..good, late_faults }) == [expected]

  var failed = copy good
  failed.problems["a"] = :unreadable(:other)
  failed.card_after.unreadable.push(Unreadable { path: "d", problem: :unreadable(:denied) })
  expect statuses(failed) == [:unreadable(:other), :unreadable(:denied)]
}

test "safe takes a held file, and nothing else but ignored ones" {
  held = Line { path: "a", status: :held("x") }
  ignored = Line { path: "b", status: :ignored("b") }
  expect is_safe([held, ignored]) and not is_safe([ignored]) and not is_safe([])
  expect not is_safe([held, ignored, Line { path: "c", status: :absent_shot }])
}
