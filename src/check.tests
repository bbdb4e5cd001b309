// Compares the whole check with a plain model, which holds every file in memory.
import file_details
import system { FakeDisk }
import ./verdict { Status }

with Fs, Disk, FileInfo, FileControl = FakeDisk.new()

// Files are made of a few pieces, so that they often share a size or a start. The long pieces are
// alike but for one byte, and aren't a whole number of blocks.
type Piece = short | plain | marked_early | marked_late
type Contents = List<Piece> where it.size <= 4

fn bytes_of(contents: [Piece]) -> List<u8> {
  contents.flat_map(piece => {
    var bytes = List.filled(if piece == :short { 1 } else { 5000 }, u8(0))
    if piece == :marked_early { bytes[100] = 1 }
    if piece == :marked_late { bytes[4999] = 1 }
    bytes
  })
}

// A number picks a card file.
type Archived =
  | other(Contents)
  | whole(u8)
  | cut(u8, kept: u16)
  | damaged(u8, at: u16)
  | hard_link(u8)
  | symbolic_link(u8)

type Card = List<Contents> where 1 <= it.size <= 8

// The archive's separate files, and the card file that each of its links leads to.
data Model { files: Map<Text, List<u8>> = Map(), links: Map<Text, Int> = Map() }

fn Model.add(edit self, name: Str, item: Archived, card: [List<u8>]) {
  match item {
    :other(contents) => @files[name] = bytes_of(contents)
    :whole(pick) => @files[name] = card[Int(pick) % card.size]
    :cut(pick, kept) => @files[name] = card[Int(pick) % card.size].first_items(kept)
    :damaged(pick, at) => {
      var bytes = copy card[Int(pick) % card.size]
      if not bytes.is_empty() { bytes[Int(at) % bytes.size] = 9 }
      @files[name] = bytes
    }
    :hard_link(pick) => {
      @links[name] = Int(pick) % card.size
      file_details.make_hard_link("card/{Int(pick) % card.size}", "archive/{name}")
    }
    :symbolic_link(pick) => {
      @links[name] = Int(pick) % card.size
      file_details.make_symlink(
        system.any_path("../card/{Int(pick) % card.size}"),
        "archive/{name}",
      )
    }
  }
}

fn Model.allows(self, status: Status, number: Int, original: [u8]) -> Bool {
  if @files.any((_, bytes) => bytes == original) {
    return status is :held(name) and @files.get(name) is some(bytes) and bytes == original
  }

  if @links.any((_, target) => target == number) {
    return status is :link_only(name) and @links.get(name) == number
  }

  starts = @files.values().filter(bytes => not bytes.is_empty() and original.starts_with(bytes))
  longest = starts.max_by(bytes => bytes.size) else return status == :absent
  status is :cut_short(name, kept, whole)
    and @files.get(name) == longest
    and (kept, whole) == (longest.size, original.size)
}

test "matches a plain model" (card: Card, archive: List<Archived>) {
  originals = card.map(contents => bytes_of(contents))
  for number, bytes in originals { Fs.write_file("card/{number}", bytes) }

  io.make_folders("archive")
  var model = Model {}
  for number, item in archive { model.add("x{number}", item, originals) }
  for name, bytes in model.files { Fs.write_file("archive/{name}", bytes) }

  outcome = run("card", "archive", is_quick: false)
  expect outcome.lines.size == originals.size and outcome.skipped.is_empty()
  for number, line in outcome.lines {
    expect line.path == "{number}" and model.allows(line.status, number, originals[number])
  }

  expect verdict.is_safe(outcome.lines)
    == originals.all(original => model.files.values().has(original))
}
