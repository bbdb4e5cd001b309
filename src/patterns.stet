// The patterns that name what to ignore. The library's globs aren't used, since they give a meaning
// to `?`, `[`, `\` and `**`.
import io
import system

pub table Flaw | message: LogLine {
  negated      | "it begins with !"
  bad_name     | "one of its names is empty, . or .."
}

pub data BadPattern { written: Text, flaw: Flaw }

pub BadPattern is Shown {
  fn text(self) -> LogLine { "can't use the pattern {@written}: {@flaw.message}" }
}

pub type Pattern {
  pub readonly text: Text,  // as it was written
  names: Text,              // in lower case, and without a slash at either end
  is_anchored: Bool,
  is_for_folders: Bool,
}
  claim @is_for_folders or @text.bytes.lower_ascii().ends_with(@names.bytes)

// The pattern, as it was written, ends with a dot and then no star or slash. The path ends with
// those same bytes, in either case.
pub spec fn spells_out_ending(written: [u8], path: [u8]) -> Bool {
  any dot in 0..written.size {
    written[dot] == '.'
      and not written[dot..].has('*')
      and not written[dot..].has('/')
      and path.lower_ascii().ends_with(written[dot..].lower_ascii())
  }
}

pub fn parse(text: Str) -> Pattern fails BadPattern {
  claim if succeeds { result.text == text }

  if text.starts_with("!") { fail BadPattern { written: text, flaw: :negated } }

  names = text.trim_prefix("/").trim_suffix("/")
  if names.split('/').any(name => name is "" | "." | "..") {
    fail BadPattern { written: text, flaw: :bad_name }
  }

  Pattern {
    text,
    names: names.lower_ascii(),
    is_anchored: text.starts_with("/"),
    is_for_folders: text.ends_with("/"),
  }
}

// The file is decoded as names are, so that a pattern can match one that isn't UTF-8.
pub fn read_from(file: Path) -> List<Pattern> fails BadPattern | io.Error {
  text = system.decode_file_name(io.read(file))
  text.lines()
    .filter(line => not line.is_empty() and not line.starts_with("#"))
    .map(line => parse(line))
}

// Returns the first pattern that matches the file at `path`, or a folder between it and the card.
pub fn first_to_cover(patterns: [Pattern], path: Str) -> read Pattern? {
  lower = path.lower_ascii()
  patterns.first_where(pattern => pattern.covers(lower))
}

// Returns the first pattern that matches the file at `path` itself, and spells out its ending.
pub fn first_to_spell_out(patterns: [Pattern], path: Str) -> read Pattern? {
  claim if result is some(pattern) {
    patterns.has(pattern) and spells_out_ending(pattern.text, path)
  }

  lower = path.lower_ascii()
  patterns.first_where(pattern => pattern.spells_out(lower))
}

// `path` ends with all that follows the last star or slash in `wanted`.
spec fn has_plain_end_of(path: [u8], wanted: [u8]) -> Bool {
  every at in 0..wanted.size {
    wanted[at..].has('*') or wanted[at..].has('/') or path.ends_with(wanted[at..])
  }
}

// From here on, a path is in lower case.
fn Pattern.spells_out(self, path: Str) -> Bool {
  claim every original: Text {
    if result and path.bytes == original.bytes.lower_ascii() { spells_out_ending(@text, original) }
  }

  (stem, some(ending)) = @names.cut_last('.') else return false
  if ending.has('*') or ending.has('/') or not @matches_file(path) { return false }

  spec tail = @names.bytes[stem.size..]
  prove not tail.has('*') and not tail.has('/')
  true
}

fn Pattern.covers(self, path: Str) -> Bool {
  if @matches_file(path) { return true }

  var below = path
  while below.cut_last('/') is (folder, some(_)) {
    if @matches(folder) { return true }
    below = folder
  }

  false
}

fn Pattern.matches_file(self, path: Str) -> Bool { not @is_for_folders and @matches(path) }

fn Pattern.matches(self, path: Str) -> Bool {
  claim if result { has_plain_end_of(path.bytes, @names.bytes) }

  var wanted = @names.bytes, rest = path.bytes
  loop {
    invariant (wanted == @names.bytes and rest == path.bytes)
      or has_plain_end_of(path.bytes, @names.bytes)

    (wanted_above, wanted_name) = cut_last_name(wanted)
    (above, name) = cut_last_name(rest)
    if not name_fits(name, wanted_name) { return false }
    wanted = wanted_above else return above is none or not @is_anchored
    rest = above else return false
  }
}

// Returns what's above the last name, if anything is, and that name.
fn cut_last_name(path: [u8]) -> ([u8]?, [u8]) {
  (above, some(name)) = path.cut_last('/') else return (none, path)
  (above, name)
}

// Each piece between two stars takes its earliest place, which leaves the most room for the rest.
fn name_fits(name: [u8], wanted: [u8]) -> Bool {
  claim if result { has_plain_end_of(name, wanted) }

  (starred, some(last)) = wanted.cut_last('*') else return name == wanted
  (first, middle) = starred.cut('*')
  var rest = name.strip_suffix(last)?.strip_prefix(first) else return false
  for piece in (middle else return true).split('*') {
    at = rest.find_bytes(piece) else return false
    rest = rest[at + piece.size..]
  }

  true
}
