import system { FakeDisk }

with Fs, Disk, FileInfo, FileControl = FakeDisk.new()

expect way_to("a/b/c") == ["a/b/c", "a/b", "a", ""]

test "a copy that can't be opened isn't saved, whatever the reason" {
  Fs.write_file("archive/x", "one")
  archive = io.Folder.open_to_read("archive")
  reason = each(FsError.missing, FsError.invalid, FsError.unsupported, FsError.read_only)
  Disk.open.answer_next(:failed(reason))
  expect flush(archive, ["x"]).unsaved().get("x") == reason
}

test "a flush that failed isn't made good by a later one" {
  for path in ["archive/d/x", "other/x"] { Fs.write_file(path, "one") }
  archive = io.Folder.open_to_read("archive")
  Fs.failing_syncs = 1
  var flushes = flush(archive, ["d/x"])
  expect io.Folder.open_to_edit(".").swap("archive/d", "other")
  flushes.flush_replaced(archive)
  expect flushes.unsaved().get("d/x") == FsError.other
}
