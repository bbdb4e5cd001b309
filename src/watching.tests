import file_details
import io
import system { Disks, FakeDisk }
import unix { FakeWatch }

fn sample_disk() -> FakeDisk {
  var disk = FakeDisk.new()
  for path in ["card/a", "archive/a", "archive/b", "archive/c"] { disk.files[path] = [1] }
  disk
}

with Fs, Disk, Disks, FileInfo, FileControl = sample_disk(), Watch = FakeWatch.new()

fn watching(files: [(Side, Str)]) -> Watches {
  var watches = Watches("card", "archive")
  for (side, path) in files {
    watches.try_out(side, path)
    watches.keep()
  }

  watches
}

fn Watches.latest(edit self, side: Side, path: Str) -> Sighting {
  @catch_up()
  @sighting(side, path)
}

test "a file is disturbed by a writer, and not by a reader or by its namesake's writer" {
  var watches = watching([(:card, "a"), (:archive, "a")])
  _ = io.read("card/a")
  io.open_to_write("archive/a").close()
  expect watches.latest(:card, "a") == :quiet
  expect watches.latest(:archive, "a") == :disturbed

  // Trying it again doesn't clear its record.
  watches.try_out(:archive, "a")
  watches.keep()
  expect watches.latest(:archive, "a") == :disturbed
}

test "a file that isn't kept gives its watch to the next" {
  Fs.max_watches = 1
  var watches = watching([])
  for path in ["a", "b", "c"] { watches.try_out(:archive, path) }
  watches.keep()
  expect watches.latest(:archive, "a") == :unwatched
  expect watches.latest(:archive, "c") == :quiet
}

test "trying another name for a file doesn't end its watch" {
  file_details.make_hard_link("card/a", "archive/link")
  var watches = watching([(:card, "a")])
  for path in ["link", "b"] { watches.try_out(:archive, path) }
  io.open_to_write("card/a").close()
  expect watches.latest(:card, "a") == :disturbed
}

test "a file that once went unwatched stays so" {
  Fs.max_watches = 0
  var watches = watching([(:archive, "a")])
  Fs.max_watches = none
  watches.try_out(:archive, "a")
  watches.keep()
  expect watches.latest(:archive, "a") == :unwatched
}

test "a report is found behind others, and behind a read that began too late" {
  var watches = watching([(:card, "a")])
  Watch.read.answer_next(each(:canceled, :ok([unix.Change { id: 99, kind: :written }])))
  io.open_to_write("card/a").close()
  expect watches.latest(:card, "a") == :disturbed
}

test "reports that are lost aren't taken for quiet" {
  var watches = watching([(:card, "a")])
  Watch.read.answer_next(each(:failed(:other), :malformed, :ok([
    unix.Change { id: -1, kind: :events_lost },
  ])))

  expect watches.catch_up() fails LostTrack {}
  expect watches.catch_up() fails LostTrack {}
}

test "a busy writer is reported only until the first report is read" {
  var watches = watching([(:card, "a")])
  file = io.open_to_write("card/a")
  file.add("x")
  expect watches.latest(:card, "a") == :disturbed
  file.add("x")
  expect watches.next_reports() is none
}
