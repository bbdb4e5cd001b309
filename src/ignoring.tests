import io
import system { FakeDisk }

with Fs, Disk, FileInfo, FileControl = FakeDisk.new()

fn ruling_on(path: Str, texts: [Str]) -> Ruling {
  folders = Folders {
    card: io.Folder.open_to_read("card"),
    archive: io.Folder.open_to_read("card"),
  }

  rule_on(folders, listing.look_up(folders.card, path), texts.map(text => patterns.parse(text)))
}

// The pattern that ignores a file with these contents, or else why none does.
fn fate_of(contents: [u8], texts: [Str] = ["*"]) -> Text {
  Fs.write_file("card/DCIM/a.LRV", contents)
  match ruling_on("DCIM/a.LRV", texts) {
    :uncovered => "uncovered"
    :shot => "shot"
    :ignored(ignored) => ignored.pattern
  }
}

test "a shot is known by each of its marks, and only by the whole mark in its place" {
  marks: List<List<(Int, [u8])>> = [
    [(0, "II")],
    [(0, "MM")],
    [(0, "RIFF")],
    [(0, "FUJIFILM")],
    [(0, [0xff, 0xd8])],
    [(0, [0x06, 0x0e, 0x2b, 0x34])],
    [(4, "ftyp")],
    [(4, "G"), (196, "G")],
  ]

  var shortest = List<u8>()
  for (at, bytes) in each(marks) {
    shortest.grow_to(at, 0)
    shortest.extend(bytes)
  }

  expect fate_of(shortest) == "shot" and fate_of(shortest + List.filled(5000, u8(0))) == "shot"
  expect fate_of(shortest[..shortest.size - 1]) == "*" and fate_of([0] + shortest) == "*"
  for at, byte in shortest {
    var altered = copy shortest
    altered[at] ^= 0x20
    expect fate_of(altered) == if byte == 0 { "shot" } else { "*" }
  }
}

test "any file of over 20,000,000 bytes is a shot" {
  (size, expected) = each((0, "*"), (20_000_000, "*"), (20_000_001, "shot"))
  expect fate_of(List.filled(size, u8(0))) == expected
}

test "a shot is ignored by the first pattern that spells out its ending" {
  texts = ["other", "DCIM", "a.*", "*.lrv", "a.LRV"]
  expect fate_of("II", texts) == "*.lrv" and fate_of("notes", texts) == "DCIM"
  expect fate_of("II", texts[..3]) == "shot" and fate_of("II", texts[..1]) == "uncovered"
}

test "an ignored file is read to its end, and only the start of a shot is" {
  size = 3_000_000
  (mark, read) = each(("no", size), ("II", 197))
  _ = fate_of(concat([mark, List.filled(size - 2, u8(0))]))
  expect Disk.read_at.calls.sum(call => if call.result is :ok(count) { count } else { 0 }) == read
}

test "whichever call fails, the file isn't ignored" {
  Fs.write_file("card/a", List.filled(1_100_000, u8(0)))
  call = each(0..20)
  Fs.failing_calls = [call]
  is_ignored = (ruling_on("a", ["*"]) is :ignored(_)) catch _ { false }
  expect is_ignored == not Fs.failing_calls.is_empty()
  if call == 19 { expect is_ignored }  // So no call was left out.
}

test "a file that's open for writing isn't ignored" {
  Fs.write_file("card/a", "notes")
  file = io.open_to_write("card/a")
  expect ruling_on("a", ["*"]) fails Fault { side: :card, path: "a", problem: :open_for_writing }
  file.close()
}
