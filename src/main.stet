import cli
import io
import printf
import system
import ./input { BadLine }
import ./lexicon { Lexicon, Record }
import ./report { Report, is_faulty }
import ./reviews
import ./spelling
import ./verses { Verse }
import ./word_lists
import ./words

// Checks the rhythm and rhyme of verses against a pronouncing dictionary.
data Options {
  dictionaries: Dictionaries,   // a pronouncing dictionary, of which one is required
  house_lists: List<cli.File>,  // your own additions, which take priority
  command: Command,
}

type Dictionaries = List<cli.File> where it.size > 0, "is required"

type Command =
  | check(verses: List<cli.FileOrDash>)  // check the verses in these files, or standard input
  | merge                                // print the merged word list

Options is cli.Cli {
  dictionaries as "-d --dictionary", house_lists as "-H --house", command as "COMMAND"
}

type BadFile { name: Text, line: BadLine }

const exit_faults: u8 = 1
const exit_trouble: u8 = 2

fn read_list(file: cli.File) -> List<Record> {
  claim if succeeds {
    any io.read(path, _) returned contents {
      path == file.path() and result == word_lists.parse(contents)
    }
  }

  contents = io.read(file.path())
  word_lists.parse(contents) catch line { fail BadFile { name: file.text(), line } }
}

fn merge_lists(dictionaries: [cli.File], house_lists: [cli.File]) -> Lexicon {
  // Every list is read, and none of its records is lost.
  claim if succeeds {
    every file in dictionaries {
      any read_list(named) returned records {
        named == file and every record in records { result.has(record) }
      }
    }
  }

  claim if succeeds {
    every file in house_lists {
      any read_list(named) returned records {
        named == file and every record in records { result.has_from_house(record) }
      }
    }
  }

  // No record is invented, and only a house list's count as the house's.
  claim if succeeds {
    every record: Record {
      if result.has(record) {
        any read_list(_) returned records { records.has(record) }
      }
    }
  }

  claim if succeeds {
    every record: Record {
      if result.has_from_house(record) {
        any read_list(named) returned records { house_lists.has(named) and records.has(record) }
      }
    }
  }

  var merged = Lexicon.new()
  for file in dictionaries { merged.merge(read_list(file), :dictionary) }
  for file in house_lists { merged.merge(read_list(file), :house) }
  merged
}

// Each of the verse's words that's in neither list has a blank entry in the report.
spec fn has_blanks(report: Report, verse: Verse, merged: Lexicon) -> Bool {
  every line in verse.lines {
    if words.look_up(line.text, merged) returns found {
      every word in found {
        merged.listed(spelling.key(word.text)).size > 0 or report.has_blank(spelling.key(word.text))
      }
    }
  }
}

spec fn keeps_blanks(was: Report, now: Report) -> Bool {
  every key: Text {
    if was.has_blank(key) { now.has_blank(key) }
  }
}

spec fn has_found_fault() -> Bool {
  any reviews.review(_, _) returned lines { lines.any(line => is_faulty(line)) }
}

spec fn was_reviewed(verse: Verse, merged: Lexicon) -> Bool {
  any reviews.review(reviewed, used) returned _ { reviewed == verse and identical(used, merged) }
}

fn check_verse(edit report: Report, name: Str, verse: Verse, merged: Lexicon) {
  claim was_reviewed(verse, merged)
  claim has_blanks(report, verse, merged) and keeps_blanks(old report, report)
  claim report.has_fault() == ((old report).has_fault() or has_found_fault())

  lines = reviews.review(verse, merged)
  report.add(printf.replace_control_chars(name), verse, lines)
}

// Reads standard input if there's no path.
fn check_file(edit report: Report, name: Str, path: Path?, merged: Lexicon) {
  // All that's read is parsed, and each of its verses is reviewed.
  claim if succeeds {
    any io.reader_or_stdin(opened) returned _ { opened == path }
  }

  claim if succeeds {
    any io.Reader.read_all(_, _) returned contents {
      any verses.parse(parsed) returned found {
        parsed == contents and every verse in found { was_reviewed(verse, merged) }
      }
    }
  }

  claim if succeeds {
    keeps_blanks(old report, report) and every verses.parse(_) returned found {
      every verse in found { has_blanks(report, verse, merged) }
    }
  }

  claim if succeeds {
    report.has_fault() == ((old report).has_fault() or has_found_fault())
  }

  contents = io.reader_or_stdin(path).read_all()
  found = verses.parse(contents) catch line { fail BadFile { name, line } }
  for at, verse in found {
    invariant every done in found[..at] { has_blanks(report, done, merged) }
    invariant every done in found[..at] { was_reviewed(done, merged) }

    check_verse(edit report, name, verse, merged)
  }
}

fn check(files: [cli.FileOrDash], merged: Lexicon) -> u8 {
  // No file that's named is skipped, and nor is standard input if none is.
  claim if succeeds and files.is_empty() {
    any check_file(_, _, path, used) returned _ { path is none and identical(used, merged) }
  }

  claim if succeeds {
    every file in files {
      any check_file(_, _, path, used) returned _ {
        path == file.path() and identical(used, merged)
      }
    }
  }

  // The report that's printed has the blank entries for every verse that was read.
  claim if succeeds {
    any Report.text(printed) returned text {
      io.printed() == text and every verses.parse(_) returned found {
        every verse in found { has_blanks(printed, verse, merged) }
      }
    }
  }

  // It exits with 0 just when no line has a stumble, a missed rhyme or an unknown word.
  claim if succeeds { (result == 0) == not has_found_fault() }

  var report = Report.new()
  if files.is_empty() { check_file(edit report, "-", none, merged) }
  for file in files {
    invariant every verses.parse(_) returned found {
      every verse in found { has_blanks(report, verse, merged) }
    }

    invariant report.has_fault() == has_found_fault()

    check_file(edit report, file.text(), file.path(), merged)
  }

  io.write_stdout(report.text())
  if report.is_clean() { 0 } else { exit_faults }
}

fn run(options: Options) -> u8 {
  // The merge command prints the lists that were named, and nothing else.
  claim if succeeds and options.command is :merge {
    any merge_lists(dictionaries, house_lists) returned lexicon {
      dictionaries == options.dictionaries
        and house_lists == options.house_lists
        and io.printed() == word_lists.format(lexicon)
    }
  }

  // The check command uses those same lists, and gives its own exit code.
  claim if succeeds and options.command is :check(named) {
    any merge_lists(dictionaries, house_lists) returned lexicon {
      dictionaries == options.dictionaries
        and house_lists == options.house_lists
        and any check(checked, used) returned code {
          checked == named and identical(used, lexicon) and code == result
        }
    }
  }

  merged = merge_lists(options.dictionaries, options.house_lists)
  match options.command {
    :check(files) => check(files, merged)
    :merge => {
      io.write_stdout(word_lists.format(merged))
      0
    }
  }
}

fn main() -> u8 {
  // The command's exit code is the program's, and a command that fails is never taken to pass.
  claim every run(_) returned code { result == code }
  claim if result == 0 { run returned 0 }

  options = cli.read<Options>("verse") catch e { return cli.report(e) }
  run(options) catch e {
    message = match e {
      BadFile(bad) => "{bad.name}:{bad.line.number}: {bad.line.message}"
      io.Error(error) => error.unquoted()
    }

    io.report(exit_trouble, "verse: {system.unquoted_line(message)}")
  }
}
