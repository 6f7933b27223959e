import ./samples

fn merged(dictionary: Str, house: Str = "") -> Text {
  format(samples.lexicon_of(dictionary, house))
}

test "a variant number can be written in each of the usual ways" {
  expect merged("READ  R EH1 D\n{each("READ(1)", "read (2)", "Read 2", "READ")}\tR IY1 D")
    == "read  R EH1 D\nread(2)  R IY1 D\n"
}

test "comments are skipped, but a word may begin with punctuation" {
  expect merged(";;; note\n#1  W AH1 N # best\n(PAREN  P ER0 EH1 N\n;SEMI  S EH1 M IY0")
    == "#1  W AH1 N\n(paren  P ER0 EH1 N\n;semi  S EH1 M IY0\n"
}

test "a comment is never taken for a word" {
  expect merged(" \u{feff};;; K AE1 T") == ""
  expect merged(";\u{ad};; K AE1 T") fails BadLine { number: 1, .. }
}

test "a blank entry neither defines a word nor hides it" {
  expect merged("cat K AE1 T", house: "cat\nzorp  # to do\nblip(2)") == "cat  K AE1 T\n"
}

test "a bad line is refused by its number" {
  expect merged(
    "cat K AE1 T\n\n{each("dog D AO G", "(2) D AO1 G", "dog(1)(2) D AO1 G", "# note")}"
  ) fails BadLine { number: 3, .. }
}

table SampleWord | written: Str | listed: Str {
  aunt           | "aunt"       | "aunt"
  aunt_again     | "AUNT(2)"    | "aunt"
  curly          | "I’d"        | "i'd"
  straight       | "i'd 7"      | "i'd"
}

table SampleSounds | text: Str {
  ant              | "AE1 N T"
  weak_ant         | "AE0 N T"
  ont              | "AA1 N T"
}

type SampleRecord = (SampleWord, SampleSounds)

fn file_of(records: [SampleRecord]) -> Text {
  records.map(((word, sounds)) => "{word.written} {sounds.text}").join("\n")
}

test "merging matches a plain model" (dictionary: List<SampleRecord>, house: List<SampleRecord>) {
  var expected = ""
  for listed in ["aunt", "i'd"] {
    var seen = List<SampleSounds>()
    for (word, sounds) in house + dictionary {
      if word.listed != listed or seen.has(sounds) { continue }
      seen.push(sounds)
      expected += "{listed}{if seen.size == 1 { "" } else { "({seen.size})" }}  {sounds.text}\n"
    }
  }

  expect merged(file_of(dictionary), file_of(house)) == expected
  expect merged(expected, file_of(house)) == expected
}

test "whatever is accepted is listed in a form that reads back" (word: Text) {
  listed = merged("{word} K AE1 T") catch _ { return }
  expect merged(listed) == listed
}

test "an invisible character in the sounds doesn't make a second pronunciation" {
  house = each("cat K\u{200b} AE1 T", "cat \u{feff} K AE1 T", "cat K AE1\u{ad} T")
  expect merged("cat K AE1 T", house) == "cat  K AE1 T\n"
}

test "punctuation among the sounds doesn't make a second pronunciation" {
  house = each("cat K AE1 T.", "cat /K AE1 T/", "cat K AE1 T ?", "cat K AE1 T ;;;", "at \"AE1 T\"")
  expect merged("cat K AE1 T", house) fails BadLine { number: 1, .. }
}

test "no invisible character or ASCII mark, anywhere in the sounds, lists a pronunciation twice" {
  sounds = "HH AE1 P IY0"
  at = each(0..=sounds.size)
  for code in 0..0x1_0000 {
    stray = Char.of(u32(code)) else continue
    is_mark = code < 128 and unicode.is_punctuation_or_symbol(stray)
    if not is_mark and not unicode.is_default_ignorable(stray) { continue }

    // A # that begins a field begins a comment.
    if stray == '#' and (at == 0 or sounds[at - 1] == ' ') { continue }

    house = "happy {sounds[..at]}{stray}{sounds[at..]}"
    listed = merged("happy {sounds}", house) catch _ {
      expect is_mark or stray.is_unsafe_to_print()
      continue
    }

    expect listed == "happy  {sounds}\n"
  }
}

table Gap   | text: Str    | is_wide: Bool {
  space     | " "          | false
  no_break  | "\u{a0}"     | false
  invisible | " \u{200b}"  | false
  tab       | "\t"         | true
  double    | "  "         | true
  pasted    | "\u{a0} "    | true
  split     | " \u{200b} " | true
}

// Only the gaps can say whether the D is a sound or a second word.
test "an entry is refused just when its first wide gap is between two of its sounds" {
  head = each("plan", "plan(12)", "plan 2", "plan (12)", "plan  2")
  comment = each("", " # a  b", "  # a", "\t#\tb")
  for before in Gap.all {
    for after in Gap.all {
      for last in Gap.all {
        entry = "{head}{before.text}D{after.text}AE1{last.text}N{comment}"
        if not head.contains("  ") and not before.is_wide and (after.is_wide or last.is_wide) {
          expect merged(entry) fails BadLine { number: 1, .. }
        } else {
          expect merged(entry) == "plan  D AE1 N\n"
        }
      }
    }
  }
}

test "a number after a word is a variant only if it's one digit, or in brackets" {
  number = each("0", "9", "02", "10", "16", "007", "2027")
  gap = each(Gap.all).text
  sounds = each("", " # to do", " S W IY1 T", "  S W IY1 T")
  expect merged("sweet{gap}({number}){sounds}") == merged("sweet{sounds}")
  if number.size == 1 {
    expect merged("sweet{gap}{number}{sounds}") == merged("sweet{sounds}")
  } else {
    expect merged("sweet{gap}{number}{sounds}") fails BadLine { number: 1, .. }
  }
}

test "a word has just one variant number before a wide gap" {
  expect merged("take(2) 5  T EY1 K F AY1 V") fails BadLine { number: 1, .. }
}

test "a small consonant ahead of sounds in capitals is taken for a second word" {
  expect merged("vitamin d{each(" ", "  ")}V AY1 T AH0 M IH0 N D IY1") fails BadLine {
    number: 1,
    message: "d looks like a second word, since the sounds are in capitals",
  }
}

test "no other mix of cases is taken for a second word" {
  sounds = each("k ae1 t", "K Ae1 t", "ae1 T", "hh M")
  expect merged("word {sounds}") == "word  {sounds.upper_ascii()}\n"
}

test "with no wide gap, a second word that's a sound is read as one" {
  expect merged("plan b") == "plan  B\n"
}
