import system { FakeDisk }

with Fs, Disk, FileInfo, FileControl = FakeDisk.new()

fn source_of(side: Side, contents: [u8]) -> Source {
  Fs.write_file(side.name, contents)
  top = io.Folder.open_to_read(".")
  entry = listing.look_up(top, side.name)
  let_stamps_settle([entry], [])
  Source.open(top, side, entry)
}

fn compare_bytes(original: [u8], candidate: [u8]) -> Comparison {
  var first = source_of(:card, original), second = source_of(:archive, candidate)
  compare(edit first, edit second)
}

test "one wrong byte is found on either side of a chunk's edge" {
  size = 3 * max_chunk_size + 5
  at = each(0, 4095, 4096, 8191, 8192, max_chunk_size - 1, 2 * max_chunk_size, size - 1)
  original = List.filled(size, u8(7))
  var candidate = copy original
  candidate[at] = 8
  expect compare_bytes(original, candidate) == :differs(at)
}

test "equal files match as a whole, and the start of one doesn't" {
  bytes = List.filled_by(each(0, 1, 4096, 4097, 20_000), at => u8(at % 251))
  expect compare_bytes(bytes, bytes) is :same(whole) and whole.is_whole()
  expect compare_bytes(bytes + [0], bytes) is :same(part) and not part.is_whole()
}

test "little is read beyond an early difference" {
  var first = source_of(:card, List.filled(100_000, u8(1)))
  var second = source_of(:archive, List.filled(100_000, u8(2)))
  expect compare(edit first, edit second) == :differs(0)
  expect second.bytes_read == block_size
}

test "a file that's written while it's open doesn't match, even with the same bytes" {
  var first = source_of(:card, "abc"), second = source_of(:archive, "abc")
  side = each(Side.all)
  io.open_to_write("./{side.name}").write_at(0, each("abc", "abcd"))
  expect compare(edit first, edit second) fails Fault { side, path: side.name, problem: :changed }
}

test "a failed read names its file" {
  var first = source_of(:card, "abc"), second = source_of(:archive, "abc")
  Disk.read_at.answer_next(:failed(:other))
  expect compare(edit first, edit second) fails Fault {
    side: :card,
    path: "card",
    problem: :unreadable(:other),
  }
}

test "a file that goes on past its size doesn't match" {
  var first = source_of(:card, ""), second = source_of(:archive, "")
  Disk.read_at.answer_next(:ok(1))
  expect compare(edit first, edit second) fails Fault { problem: :changed, .. }
}

test "only a file that has just changed is waited for" {
  now = Moment.from_seconds(1000)
  expect time_to_settle(FileTime.from_seconds(999), now) == 1050ms
  expect time_to_settle(FileTime.from_seconds(999, 990_000_000), now) == 40ms
  expect time_to_settle(FileTime.from_seconds(999, 1), now) is none

  // A camera's clock may be set to anything.
  seconds = each(Int.min_value(), 0, 997, 1003, 4_000_000_000, Int.max_value())
  expect time_to_settle(FileTime.from_seconds(seconds), now) is none
}

test "a file is waited for by when it changed, even if its modified time was set back" {
  Fs.write_file("card", "abc")
  _ = tasks.sleep(1m + 500ms)
  long_ago = FileTime.from_seconds(1000)
  file_details.set_times("card", long_ago, long_ago)
  entry = listing.look_up(io.Folder.open_to_read("."), "card")
  let_stamps_settle([entry], [])
  expect Clock.now() - entry.stamp.changed.moment() >= 50ms
}

test "a file that has gone since it was listed has changed" {
  source = source_of(:card, "abc")
  entry = source.entry
  io.remove("card")
  expect Source.open(io.Folder.open_to_read("."), :card, entry) fails Fault {
    problem: :changed,
    ..,
  }
}

test "a digest is of the whole file, wherever its start ends" {
  bytes = List.filled_by(each(0, 1, 197, 198, max_chunk_size + 198), at => u8(at % 251))
  var source = source_of(:card, bytes)
  start = source.read_start(each(0, 197))
  expect source.read_rest(start) == sha256.sha256(bytes) and source.bytes_read == bytes.size
}

test "a file that's written while it's open, or goes on past its size, has no digest" {
  var source = source_of(:card, "")
  if each(false, true) {
    io.open_to_write("card").add("a")
  } else {
    Disk.read_at.answer_next(:ok(1))
  }

  expect source.read_rest([]) fails Fault { problem: :changed, .. }
}
