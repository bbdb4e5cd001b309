// Words the outcome. The last line is the verdict.
import printf
import system
import ./check { NotSearched, Outcome }
import ./listing { Problem }
import ./verdict { Line, Status }

const shared_disk_caution = " But don't format the card's disk: it holds copies too."

// The two folders, as the user named them.
pub data Names { card: Text, archive: Text }

// The last line is what a user acts on.
pub spec fn last_line_begins(report: [u8], word: [u8]) -> Bool {
  report.ends_with("\n")
    and report[..report.size - 1].cut_last('\n').1 is some(line)
    and line.starts_with(word)
}

pub fn text(outcome: Outcome, names: Names) -> Text {
  claim last_line_begins(result, "SAFE") == verdict.is_safe(outcome.lines)
  claim last_line_begins(result, "UNSAFE") == not verdict.is_safe(outcome.lines)

  // What needs attention comes last, where it won't scroll away.
  lines = outcome.lines.sorted_by(line => (section_of(line.status), line.path[..]))
  var rows = lines.map(line => row(line, names))
  rows.dedup()  // Both listings of the card may have met the same failure.

  held = lines.count(line => line.status is :held(_))
  ignored = lines.count(line => line.status is :ignored(_))
  ignored_count = if ignored == 0 { "" } else { ", {ignored.with_commas()} ignored" }
  counts = "{held.with_noun("file", "files")} held{ignored_count}"
  ending = if verdict.is_safe(outcome.lines) {
    caution = if outcome.shares_disk { shared_disk_caution } else { "" }
    "{verdict.safe_mark}{counts}.{caution}"
  } else {
    problems = (rows.size - held - ignored).with_noun("problem", "problems")
    "{verdict.unsafe_mark}{counts}, {problems}."
  }

  for part in outcome.not_searched { rows.push(not_searched_row(part, names)) }
  rows.push(cost(outcome))
  "{rows.join("\n")}\n{ending}\n"
}

table section_of(status: Status) -> Int {
  :held(_)    => 0
  :ignored(_) => 1
  else        => 2
}

fn row(line: Line, names: Names) -> Text {
  file = quoted(names.card, line.path)
  match line.status {
    :held(path) => labeled("held", "{file} at {quoted(names.archive, path)}")
    :ignored(pattern) => labeled("ignored", "{file} by {quote(pattern)}")
    :absent => labeled("absent", file)
    :absent_shot => labeled("absent", "{file}: a shot, so not ignored")
    :cut_short(path, kept, whole) => {
      amount = "{kept.with_commas()} of {whole.with_commas()} bytes"
      labeled("cut short", "{file} at {quoted(names.archive, path)}: {amount}")
    }
    :link_only(path) => labeled("link only", "{file} at {quoted(names.archive, path)}")
    :copy_changed(path) => labeled("copy changed", "{file} at {quoted(names.archive, path)}")
    :not_saved(path, reason) => {
      labeled("not saved", "{file} at {quoted(names.archive, path)}: {reason}")
    }
    :unreadable(reason) => labeled("unreadable", "{file}: {explain(:unreadable(reason))}")
    :hidden => labeled("unreadable", "{file}: {explain(:hidden)}")
    :changed => labeled("changed", file)
    :open_for_writing => labeled("in use", "{file}: {explain(:open_for_writing)}")
    :appeared => labeled("appeared", file)
    :not_a_file => labeled("not a file", file)
  }
}

fn not_searched_row(part: NotSearched, names: Names) -> Text {
  why: Text = match part.why {
    :trash => "it's a trash folder"
    :problem(problem) => explain(problem)
  }

  labeled("not searched", "{quoted(names.archive, part.path)}: {why}")
}

fn labeled(label: Str, rest: Str) -> Text { "{label.pad_end(13)}{rest}" }

fn explain(problem: Problem) -> Text {
  match problem {
    // Nothing is being created, so a system that says "exists" is taken to mean the same.
    :hidden | :unreadable(:exists) => "its folder lists this name more than once"
    :unreadable(reason) => "{reason}"
    :changed => "it changed during the check"
    :open_for_writing => "a program has it open for writing"
  }
}

fn cost(outcome: Outcome) -> Text {
  amount = printf.format_size(outcome.archive_bytes_read, :decimal)
  files = outcome.archive_files.with_noun("file", "files")
  "Read {amount} from {outcome.archive_files_opened.with_commas()} of the archive's {files}."
}

fn quoted(folder: Str, path: Str) -> Text {
  separator = if path.is_empty() or folder.ends_with("/") { "" } else { "/" }
  quote("{folder}{separator}{path}")
}

// Quotes a path or a pattern so that no name can pass for another, or for a line of the report.
fn quote(written: Str) -> Text {
  var out = "\""
  for char in written.chars {
    if char is '"' | '\\' {
      out.add("\\{char}")
    } else if char.is_unsafe_to_print() or system.has_escapes("{char}") {
      for byte in system.raw_name_bytes("{char}") { out.add("\\x{byte.hex(2)}") }
    } else {
      out.push_char(char)
    }
  }

  out + "\""
}

expect quoted("card/", "é 1.jpg") == `"card/é 1.jpg"`

expect quoted("c", system.decode_file_name(['\n', '\t', 0x1b, 0xff, '"', '\\']))
  == `"c/\x0a\x09\x1b\xff\"\\"`

expect explain(:hidden) == "its folder lists this name more than once"
expect explain(:unreadable(:exists)) == "its folder lists this name more than once"
