import system { FakeDisk }

with Fs, Disk, FileInfo, FileControl = FakeDisk.new()

fn is_covered(path: Str, text: Str) -> Bool { first_to_cover([parse(text)], path) is not none }

fn is_spelled_out(path: Str, text: Str) -> Bool {
  first_to_spell_out([parse(text)], path) is not none
}

test "a pattern that's negated, or has an empty or dotted name, is refused" {
  expect parse("!a") fails BadPattern { written: "!a", flaw: :negated }
  text = each("", "/", "//", "//a", "a//", "a//b", ".", "./a", "a/.", "..", "/../", "a/../b")
  expect parse(text) fails BadPattern { written: text, flaw: :bad_name }
}

test "a file's lines are taken as they are, apart from empty ones and comments" {
  Fs.write_file("junk", concat([
    "\u{feff}# one\r\n\r\n a \r\n\n #b\n#!c\n \nd\re\n",
    [0xff],
    "\nf",
  ]))
  expect read_from("junk").map(pattern => system.raw_name_bytes(pattern.text).utf8_lossy())
    == [" a ", " #b", " ", "d\re", "\u{fffd}", "f"]
}

test "nothing is special but a slash and a star" {
  name = each("?", "[ab]", `\a`, `a\`, `{a,b}`, "#a", "a!", " a", "a ", "...", "é")
  expect is_covered(name, name) and not is_covered("a", name)
  expect is_covered("!a", "/!a") and not is_covered("a/b/c/d", "a/**/d")
}

test "only A to Z match in either case" {
  expect is_covered("Az/x", "aZ") and not is_covered("É", "é") and not is_covered("[", `{`)
}

test "a star stands for any part of one name" {
  expect is_covered(each(".log", "a.log", ".a.log.log"), "*.log")
  expect is_covered(each("abba", "ab-b-ba"), "a*b*b*a") and not is_covered("aba", "a*b*b*a")
  expect not is_covered("a", "a*a") and not is_covered("a/b", "a*b")
}

test "many stars don't slow a match" {
  expect not is_covered("a".repeat(255), "*a".repeat(100) + "*b*")
}

test "an ending is spelled out only by a match of the file, with no star after its last dot" {
  path = "PRIVATE.d/THMBNL/C0001.JPG"
  expect is_spelled_out(path, each("*.jpg", "THMBNL/*.JPG", "C0001.JPG", "/*/*/C*1.JPG"))

  text = each("PRIVATE.d", "*.d/", "*", "C0001.*", "*.J*", "*.J*G", "*JPG", "*.d/*/*G")
  expect is_covered(path, text) and not is_spelled_out(path, text)
}

test "the first pattern that applies is the one that's given" {
  patterns = ["other", "DCIM", "*.lrv", "a.LRV"].map(text => parse(text))
  expect first_to_cover(patterns, "DCIM/a.LRV")?.text == "DCIM"
  expect first_to_spell_out(patterns, "DCIM/a.LRV")?.text == "*.lrv"
}

fn numbers_below(end: Size) -> List<Int> { List.filled_by(end, at => at) }

// A slow model of the ticket's words, which tries every place for each star and each name.
fn model_fits(name: [u8], wanted: [u8]) -> Bool {
  first = wanted.first() else return name.is_empty()
  if first == '*' {
    return numbers_below(name.size + 1).any(at => model_fits(name[at..], wanted[1..]))
  }

  name.first()?.lower_ascii() == first.lower_ascii() and model_fits(name[1..], wanted[1..])
}

data Written { is_anchored: Bool, names: List<Text>, is_for_folders: Bool }

fn Written.text(self) -> Text {
  (if @is_anchored { "/" } else { "" }) + @names.join("/") + if @is_for_folders { "/" } else { "" }
}

fn Written.matches(self, path: [Text], is_folder: Bool) -> Bool {
  start = path.size - @names.size
  (if @is_anchored { start == 0 } else { start >= 0 })
    and (is_folder or not @is_for_folders)
    and numbers_below(@names.size).all(at => model_fits(path[start + at], @names[at]))
}

fn expect_as_model(written: Written, path: [Text]) {
  (text, joined) = (written.text(), path.join("/"))
  expect is_covered(joined, text)
    == numbers_below(path.size + 1).any(end => written.matches(path[..end], end < path.size))

  last = written.names[written.names.size - 1]
  expect is_spelled_out(joined, text)
    == (written.matches(path, is_folder: false)
      and numbers_below(last.size).any(at => last[at] == '.' and not last[at..].has('*')))
}

// Every list of 1 to `max_size` of these parts.
fn lists_of(parts: [Text], max_size: Int) -> List<List<Text>> {
  shorter: List<List<Text>> = if max_size == 1 { [] } else { lists_of(parts, max_size - 1) }
  (shorter + [[]]).flat_map(start => parts.map(part => start + [part]))
}

test "every short name matches as the model says" {
  names = lists_of(["a", "B", "."], 4).map(parts => parts.join(""))
  for parts in lists_of(["A", "b", ".", "*"], 5) {
    wanted = parts.join("")
    if wanted is "." | ".." { continue }
    written = Written { is_anchored: false, names: [wanted], is_for_folders: false }
    for name in names { expect_as_model(written, [name]) }
  }
}

test "every short path matches as the model says" {
  (is_anchored, is_for_folders) = (each(false, true), each(false, true))
  paths = lists_of(["a", "aa", "a.b"], 4)
  for names in lists_of(["a", "*", "*.b"], 3) {
    for path in paths {
      expect_as_model(Written { is_anchored, names, is_for_folders }, path)
    }
  }
}
