// The file format of verses. Each record is a header, such as "@ 01010101/010101 ABCB Birthday",
// and the lines up to the next header.
import unicode
import ./input { BadLine, Line }
import ./patterns { Pattern }

// Lines with equal groups should rhyme. A scheme starts afresh in each stanza.
pub data RhymeGroup { stanza: Int, letter: Char }

pub data VerseLine { number: Int, text: Text, pattern: Frozen<Pattern>, group: RhymeGroup? }
pub data Verse { header_number: Int, title: Text, lines: List<VerseLine> }

// Whether lines that rhyme have to end on the same kind of beat.
pub fn Verse.must_end_alike(self) -> Bool {
  claim result == @has_two_last_beats()

  @lines.any(line => line.pattern.can_end_either_way())
}

// Two forms of one pattern end differently.
pub spec fn Verse.has_two_last_beats(self) -> Bool {
  any line in @lines {
    any a in line.pattern.forms {
      any b in line.pattern.forms { a.last() != b.last() }
    }
  }
}

type Header { number: Int, patterns: List<Frozen<Pattern>>, scheme: List<Char?>, title: Text }

const expected_header = "expected a header such as \"@ 01010101/010101 ABCB Title\""

fn is_header(line: Line) -> Bool { line.text.starts_with("@") }

// It takes two lines to rhyme.
spec fn asks_for_rhyme(lines: [VerseLine]) -> Bool {
  any a in 0..lines.size {
    any b in 0..a {
      lines[a].group is not none and lines[a].group == lines[b].group
    }
  }
}

spec fn is_marked_unrhymed(header: Line) -> Bool {
  unicode.words(header.text.trim_prefix("@")).get(1) is some(scheme)
    and scheme.char_list().all(letter => letter is 'X' | 'x' | '-')
}

pub fn parse(contents: [u8]) -> List<Verse> {
  // A verse has no rhyme asked of it just when its scheme is all X and -.
  claim if succeeds {
    every verse in result {
      any header in input.lines(contents) {
        header.number == verse.header_number
          and asks_for_rhyme(verse.lines) != is_marked_unrhymed(header)
      }
    }
  }

  lines = input.lines(contents)
  var verses = List<Verse>(), start = 0
  while start < lines.size {
    rest = lines[start + 1..]
    body = rest[..rest.find_where(line => is_header(line)) else rest.size]
    verses.push(parse_header(lines[start]).apply_to(body))
    start += 1 + body.size
  }

  verses
}

fn parse_header(line: Line) -> Header {
  claim if succeeds {
    result.number == line.number and has_rhyme(result.scheme) != is_marked_unrhymed(line)
  }

  number = line.number
  fields = unicode.words(line.text.trim_prefix("@"))
  if not is_header(line) or fields.size < 2 { fail BadLine { number, message: expected_header } }

  Header {
    number,
    patterns: fields[0].split('/').map(pattern => parse_pattern(pattern, number)),
    scheme: parse_scheme(fields[1], number),
    title: fields[2..].join(" "),
  }
}

fn parse_pattern(written: Str, number: Int) -> Frozen<Pattern> {
  Frozen.of(patterns.parse(written)) catch error { fail BadLine { number, message: error.message } }
}

fn parse_scheme(written: Str, number: Int) -> List<Char?> {
  scheme = written.char_list().map(letter => parse_letter(letter.upper_ascii(), number))
  if not has_rhyme(scheme) and scheme.any(letter => letter is not none) {
    message = "the scheme {written} checks no rhyme:"
      + " write it in full without spaces, as ABAB, or as X for no rhyme"
    fail BadLine { number, message }
  }

  scheme
}

fn has_rhyme(scheme: [Char?]) -> Bool {
  for at, letter in scheme {
    if letter is not none and scheme[..at].has(letter) { return true }
  }

  false
}

// Returns none for a line that needn't rhyme.
fn parse_letter(letter: Char, number: Int) -> Char? {
  match letter {
    'X' | '-' => none
    'A'..='Z' => letter
    else => fail BadLine {
      number,
      message: "a rhyme scheme is made of letters, and X or - for no rhyme",
    }
  }
}

fn Header.apply_to(self, body: [Line]) -> Verse {
  claim if succeeds {
    result.header_number == @number and asks_for_rhyme(result.lines) == has_rhyme(@scheme)
  }

  if body.is_empty() {
    fail BadLine { number: @number, message: "the verse has no lines" }
  }

  for (count, name) in [(@scheme.size, "rhyme scheme"), (@patterns.size, "beat pattern")] {
    if body.size % count != 0 {
      message = "the {name} is for {count} lines at a time, but the verse has {body.size}"
      fail BadLine { number: @number, message }
    }
  }

  lines = List.filled_by(body.size, at => VerseLine {
    number: body[at].number,
    text: body[at].text,
    pattern: @patterns[at % @patterns.size],
    group: @scheme[at % @scheme.size].map(letter => RhymeGroup {
      stanza: at / @scheme.size,
      letter,
    }),
  })

  Verse { header_number: @number, title: @title, lines }
}
