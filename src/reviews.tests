import ./samples

fn reviewed(text: Str, house: Str = "") -> List<LineReview> {
  review(verses.parse(text)[0], samples.merged(house))
}

fn last_sounds(line: LineReview) -> Text? {
  line.words.last()?.pronunciation.map(each => each.text())
}

fn verdicts(lines: [LineReview]) -> Text {
  lines
    .map(line => match line.rhyme {
      :not_needed => "free"
      :unchecked => "unchecked"
      :kept(_) => "kept"
      :missed(target, _) => "missed:{target.first.text}"
    })
    .join(" ")
}

test "the rhyme chooses among pronunciations that fit the beat" {
  lines = reviewed("@ 01 AA\nI read\nthe seed")
  expect verdicts(lines) == "kept kept" and last_sounds(lines[0]) == "R IY1 D"
}

test "a word can't be said one way for the beat and another for the rhyme" {
  lines = reviewed("@ 010 AA\nthe peasant\nthe present")
  expect verdicts(lines) == "kept kept" and lines[1].stumbles == []

  torn = reviewed("@ 01/010 AA\nI went\nthe present")
  expect verdicts(torn) == "kept missed:went" and torn[1].stumbles == []
  expect last_sounds(torn[1]) == "P R EH1 Z AH0 N T"
}

test "a word can't be said two ways for two of its partners" {
  expect verdicts(reviewed("@ 1 AAA\nred\nread\nseed")) == "kept kept missed:red"
}

test "the odd line out is the one that's faulted" {
  expect verdicts(reviewed("@ 1 AAA\ndog\ncat\nhat")) == "missed:cat kept kept"
}

test "lines rhyme only within their letter and their stanza" {
  expect verdicts(reviewed("@ 1 ABXXA\ncat\ndog\nday\nred\nhat")) == "kept free free free kept"
  expect verdicts(reviewed("@ 1 AA\ncat\nhat\nred\nread")) == "kept kept kept kept"
}

test "the house's pronunciation is used unless it would lose the rhyme" {
  house = "tomato  T AH0 M AA1 T OW0"
  expect last_sounds(reviewed("@ 010 AA\ntomato\ntomato", house)[0]) == "T AH0 M AA1 T OW0"
  expect last_sounds(reviewed("@ 010 AA\ntomato\npotato", house)[0]) == "T AH0 M EY1 T OW2"
}

test "a rhyme is unchecked only if a last word is unknown" {
  expect verdicts(reviewed("@ 1 AA\nzorp read\nseed")) == "kept kept"
  expect verdicts(reviewed("@ 1 AA\ncat\n{each("zorp", "...")}")) == "unchecked unchecked"
  expect verdicts(reviewed("@ 1 AAA\nzorp\ncat\ndog")) == "unchecked kept missed:cat"
}

test "a word with punctuation inside it isn't counted as its pieces" {
  word = each("cat(s)", "c*a*t", "cat\"s", "cat;s")
  line = reviewed("@ 11 X\n{word}", house: "s  EH1 S\nc  S IY1\nt  T IY1")[0]
  expect line.stumbles is none and line.words.size == 1
}

test "a word is matched with any style of apostrophe" {
  line = reviewed("@ 1 X\ncat{each("′", "‛", "＇", "´", "`")}s", "s  EH1 S\ncat's  K AE1 T S")[0]
  expect line.stumbles == []
}

test "a house abbreviation is used, though the dictionary has the word without its full stop" {
  lines = reviewed("@ 1000/01 X\nCat.\nthe cat.", house: "cat.  K AE1 T AH0 G ER0 IY0")
  expect lines.map(line => last_sounds(line)) == ["K AE1 T AH0 G ER0 IY0", "K AE1 T"]
}

test "a house entry that's spelled with punctuation is used" {
  line = reviewed("@ 11 X\n(w/ cat)", house: "w  D AH1 B AH0 L Y UW0\nw/  W IH1 DH")[0]
  expect line.words.map(word => word.text) == ["w/", "cat"] and line.stumbles == []
}

fn forms(lines: [LineReview]) -> Text {
  lines.map(line => line.form.map(form => patterns.digits(form)) else "none").join(" ")
}

test "each line takes the form with the fewest stumbles" {
  lines = reviewed("@ (0)1(0) X\ncat\nthe cat\nhappy\nthe happy cat")
  expect forms(lines) == "1 01 10 010"
  expect lines.map(line => line.stumbles?.size) == [0, 0, 0, 1]
}

test "the house and the later tie-breaks come before the order of the forms" {
  expect forms(reviewed("@ (100|10) X\nevery", house: "every  EH1 V R IY0")) == "10"
  expect forms(reviewed("@ (100|11) X\nhappy")) == "11"
  expect forms(reviewed("@ (0|1) X\ncat")) == "1"
  expect forms(reviewed("@ (01|10) X\npresent")) == "10"
}

test "forms that tie are settled at the leftmost brackets where they differ" {
  expect forms(reviewed("@ (0)1(0) X\nred cat")) == "10"
  expect forms(reviewed("@ (0|)1(0|) X\nred cat")) == "01"
}

test "a line with an unknown word has no form, and one with no words has the shortest" {
  lines = reviewed("@ (010|1|0) X\nzorp cat\n...")
  expect forms(lines) == "none 1" and lines[1].stumbles == [:missing(0, 0)]
}

test "a line takes another form to keep its rhyme, but not one that adds a stumble" {
  lines = reviewed("@ (01|10) AA\nred day\nbirthday")
  expect forms(lines) == "10 10" and verdicts(lines) == "kept kept"

  torn = reviewed("@ (01|10) AA\nthe day\nbirthday")
  expect forms(torn) == "01 10" and verdicts(torn) == "kept missed:day"
}

test "one pattern that can end either way holds the whole verse to its last beats" {
  expect verdicts(reviewed("@ 1/10/1(0) AAX\nday\nbirthday\ncat")) == "kept missed:day free"
  expect verdicts(reviewed("@ 1/10/(0)1 AAX\nday\nbirthday\ncat")) == "kept kept free"
}

test "if the beats tie, the first line that has a form and the sounds decides" {
  (pattern, expected) = each(("(01|10)", "none 01 01 01"), ("(10|01)", "none 01 10 10"))
  expect forms(reviewed("@ {pattern} AAAA\nzorp cat\nthe dog\nred cat\nred hat")) == expected

  torn = reviewed("@ 1(0) AAA\nzorp day\n{each("day\nbirthday", "birthday\nday")}")
  expect verdicts(torn) == "kept kept missed:day"
}

test "lines with unknown words rhyme by their sounds alone" {
  expect verdicts(reviewed("@ 1(0) AAA\nzorp day\nzorp birthday\ncat")) == "kept kept missed:day"
}

test "a line that can't have the last beat isn't said another way for the sounds" {
  lines = reviewed("@ 01(0) AAA\nthe seed\nthe seed\nthe cat read")
  expect verdicts(lines) == "kept kept missed:seed" and last_sounds(lines[2]) == "R EH1 D"
}
