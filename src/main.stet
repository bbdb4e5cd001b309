// safe-to-wipe CARD ARCHIVE
import cli
import file_details
import io
import system { Disk }
import ./check
import ./patterns { BadPattern, Pattern }
import ./report
import ./saving { CantSave, Place }
import ./verdict

// The check may flush, and changes nothing but the report's file.
claim never uses files except [files.read, Disk.sync, io.save, io.remove, file_details.set_times]
claim before io.save(path, _, _) { is_report_file(path) }
claim before io.remove(path, _) { is_report_file(path) }
claim before file_details.set_times(path, _, _) { is_report_file(path) }

// --save was given, and `path` is where it led. The check was told of that place, and has a
// verdict.
spec fn is_report_file(path: Path) -> Bool {
  any check.run(_, _, _, _, told) returned _ {
    told is some(place) and place.path == path and any cli.read<Options> returned options {
      options.save is some(file) and any file_details.resolve_link(given) returned target {
        given == file.path() and target == path
      }
    }
  }
}

// Nothing is saved over or removed unless it was last read as a report, or was empty or missing.
claim before io.save(_, _, _) { last Place.read_replaceable returned _ }
claim before io.remove(_, _) { last Place.read_replaceable returned _ }

// With --save, nothing is printed until those very bytes have been saved, and nothing else has.
claim before io.write_stdout(printed) {
  any cli.read<Options> returned options {
    options.save is none
      or (io.save.calls.size == 1
        and io.remove never called
        and any io.save(_, saved, durable) returned _ { saved == printed and durable })
  }
}

// Once it's printed, the file stays.
claim before io.save(_, _, _) { io.write_stdout never returned _ }
claim before io.remove(_, _) { io.write_stdout never returned _ }

// There's one check, of the folders that the user named, and with the user's patterns.
claim before check.run(card, archive, is_quick, rules, _) {
  check.run never called and any cli.read<Options> returned options {
    card == options.card.path()
      and archive == options.archive.path()
      and is_quick == options.quick
      and any patterns_in(asked) returned given { asked == options and given == rules }
  }
}

// Apart from help, all that's printed is one report, whose last line gives the check's verdict.
claim never uses Stdout except [io.write_stdout, cli.read, cli.report]

claim before io.write_stdout(printed) {
  io.write_stdout never called and any check.run returned outcome {
    report.last_line_begins(printed, if verdict.is_safe(outcome.lines) { "SAFE" } else { "UNSAFE" })
  }
}

const exit_safe: u8 = 0
const exit_unsafe: u8 = 1
const exit_no_verdict: u8 = 2

// Checks that every file in the folder CARD has a copy somewhere in the folder ARCHIVE.
// Exits with 0 if it's safe to wipe the card, 1 if it isn't, and 2 if there's no verdict.
// A photo or a clip is ignored only by a pattern that spells out its ending, such as *.LRV.
data Options {
  card: cli.File,
  archive: cli.File,
  quick: Bool,  // don't look for copies that are cut short, and list their files as absent
  ignore: List<cli.AnyText>,  // let the files that PATTERN covers go without a copy
  ignore_from: List<cli.File>,  // read such patterns from FILE, one on each line
  save: cli.File?,  // also keep the report in FILE, off the card: a new or empty file, or a report
}

Options is cli.Cli {
  card as "CARD",
  archive as "ARCHIVE",
  ignore as "--ignore PATTERN",
  ignore_from as "--ignore-from FILE",
  save as "--save FILE"
}

fn patterns_in(options: Options) -> List<Pattern> fails BadPattern | io.Error {
  // Each pattern was given with --ignore, or came from a file that was.
  claim if succeeds {
    every rule in result {
      (any given in options.ignore { given.text() == rule.text })
        or any patterns.read_from(path) returned listed {
          listed.has(rule) and any file in options.ignore_from { file.path() == path }
        }
    }
  }

  var rules = options.ignore.map(given => patterns.parse(given.text()))
  for file in options.ignore_from { rules.append(patterns.read_from(file.path())) }
  rules
}

fn no_verdict(why: LogLine) -> u8 { io.report(exit_no_verdict, "safe-to-wipe: {why}") }

// Saving comes first, since it can be undone and printing can't.
fn save_and_print(text: Str, place: Place) fails CantSave | io.Error {
  backup = place.back_up()
  {
    place.save(text)
    io.write_stdout(text)
  } catch e {
    _ = place.put_back(backup, text) catch failure {
      Log.line("safe-to-wipe: the report's file may not be as it was: {failure}")
    }

    fail e
  }
}

fn check_card(options: Options) -> u8 {
  rules = patterns_in(options) catch e { return no_verdict("{e}") }
  place = options.save.map(file => saving.locate(file.path())) catch e { return no_verdict("{e}") }

  // The save looks at the file again. This look spares the user a long check that would be wasted.
  place?.check_replaceable() catch e { return no_verdict("{e}") }

  (card, archive) = (options.card, options.archive)
  outcome = check.run(card.path(), archive.path(), options.quick, rules, place) catch e {
    return match e {
      check.Refusal(refusal) => no_verdict(refusal.message)
      CantSave(failure) => no_verdict("{failure}")
      io.Error(failure) => no_verdict("{failure}")
    }
  }

  text = report.text(outcome, report.Names { card: card.text(), archive: archive.text() })
  {
    if place is some(found) { save_and_print(text, found) } else { io.write_stdout(text) }
  } catch e {
    return match e {
      CantSave(failure) => no_verdict("{failure}")
      io.Error(failure) => no_verdict("the report was lost: {failure}")
    }
  }

  if verdict.is_safe(outcome.lines) { exit_safe } else { exit_unsafe }
}

fn main() -> u8 {
  // Once the command line is accepted, the exit code is the verdict that was printed, or else 2.
  claim cli.read<Options> failed _
    or result == 2
    or (io.write_stdout returned _ and any check.run returned outcome {
      result == if verdict.is_safe(outcome.lines) { 0 } else { 1 }
    })

  claim if result == 2 {
    cli.read<Options> failed _
      or patterns_in failed _
      or saving.locate failed _
      or Place.check_replaceable failed _
      or check.run failed _
      or Place.back_up failed _
      or io.save failed _
      or io.write_stdout failed _
  }

  options = cli.read<Options>("safe-to-wipe") catch e { return cli.report(e) }
  check_card(options)
}
