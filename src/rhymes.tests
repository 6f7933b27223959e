import ./pronunciations
import ./samples

fn endings_of(sounds: Str) -> List<Text> {
  endings(pronunciations.parse(sounds.words().list())).map(ending => ending.join(" "))
}

test "a rhyme begins at the last main stress" {
  expect endings_of("HH AE1 P IY0") == ["AE P IY"]
  expect endings_of("AE2 F T ER0 N UW1 N") == ["UW N"]
  expect endings_of("F IH1 F T IY1 N") == ["IY N"]
}

test "a later secondary stress can begin one too" {
  expect endings_of("B ER1 TH D EY2") == ["ER TH D EY", "EY"]
}

test "a word with no main stress still has an ending" {
  expect endings_of("AH2 V ER0") == ["AH V ER"]
  expect endings_of("DH AH0") == ["AH"]
  expect endings_of("HH M") == ["HH M"]
}

// Each line is one word, on one strong beat.
fn ending_for(last_words: Str, house: Str = "") -> Text? {
  merged = samples.merged(house)
  pattern = patterns.parse("1")
  lines = last_words.words().map(word => candidates(words.look_up(word, merged), pattern))
  best_end(lines, must_end_alike: false).map(end => end.ending.join(" "))
}

test "the ending that most lines can share is chosen" {
  expect ending_for("dog cat hat") == "AE T"
  expect ending_for("read seed") == "IY D"
  expect ending_for("read red") == "EH D"
}

test "a tie goes to the house's pronunciation, and then to the first line" {
  expect ending_for("read read") == "EH D"
  expect ending_for("read red seed", house: "read R IY1 D") == "IY D"
  expect ending_for("dog cat") == "AO G"
}

test "a line counts once, however many of its readings have the ending" {
  expect ending_for("dog cat hat", house: "dog T AO1 G\ndog L AO1 G") == "AE T"
}

test "an unknown word has no ending" {
  expect ending_for("zorp cat") == "AE T"
  expect ending_for("zorp zorp") is none
}

test "however many forms tie, a line has one candidate for each last word and last beat" {
  line = words.look_up("cat ".repeat(8) + "read", samples.merged())
  found = candidates(line, patterns.parse("(0|1)".repeat(9))).map(each => each.reading)
  expect found.map(reading => (reading.choices[8], reading.form?.last()))
    == [(0, :strong), (1, :strong), (0, :weak), (1, :weak)]
}
