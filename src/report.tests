import ./lexicon { Lexicon }
import ./samples

fn report_on(contents: [u8], merged: Lexicon) -> Report {
  var report = Report.new()
  for verse in verses.parse(contents) { report.add("card", verse, reviews.review(verse, merged)) }
  report
}

// Fills in each blank entry that's printed, and expects that no word is then unknown.
fn check_blanks(text: Str) {
  card = "@ 01 X\nthe {text.replace("\n", " ")}"
  printed = report_on(card, samples.merged()).text() catch _ { return }
  (_, some(blanks)) = printed.cut_text("add their sounds.\n") else return
  house = blanks.lines().map(blank => "{blank}  AH1").join("\n")
  expect report_on(card, samples.merged(house)).unknown.is_empty()
}

test "filling in the blank entries makes any words known" (text: Text) { check_blanks(text) }

test "filling in the blank entries makes odd words known" {
  check_blanks(
    each("#", "#1", "@", "12", "zorp(2)", "STRAßE", "İz", "’Twas", "a.b.", "x-1,000-y", "👍🏽")
  )
}

test "columns line up after accents, and a line with no words can be shown" {
  expect report_on("@ 1 X\ncafe\u{301} cat\n...", samples.merged("café  K AE0 F EY1")).body
      .lines()[1..3]
    == ["    2 -  cafe\u{301}  cat", "         01    1"]
  expect report_on("@ 1 X\n...", Lexicon.new()).text().contains("needs a syllable at the end")
}

test "a damaged verse is reported on or refused, and never panics" (position: u16, byte: u8?) {
  var card = copy "@ 0101/010 AABX Gift\nI read, hmm\n’Tis zorp-seed\nthe présent\n40 & a".bytes
  at = Int(position) % card.size
  if byte is some(new) { card[at] = new } else { card.truncate(at) }
  _ = report_on(card, samples.merged()).text() catch _ { return }
}

table SampleWord | text: Str | blank: Str {
  known          | "Happy"   | ""
  rhyming        | "CAT"     | ""
  unknown        | "Zorp"    | "zorp"
  plural         | "cats"    | "cats"
  curly          | "y’all"   | "y'all"
  number         | "40th"    | "40th"
  symbol         | "&"       | "&"
}

table Separator | text: Str {
  space         | " "
  hyphen        | "-"
  dash          | "—"
  dots          | "..."
  comma         | ", "
  quotes        | "’ ‘"
  new_line      | ".\n"
}

// The claims don't say where a line is cut into words, or that each fault is printed. So this
// starts from the raw text and reads the report.
test "the report shows each unknown word, stumble and missed rhyme of the text" (
  parts: List<(Separator, SampleWord)>,
) {
  text = "dog" + parts.map(((separator, word)) => "{separator.text}{word.text}").join("")
  scheme = if text.has('\n') { "A".repeat(text.lines().size) } else { "X" }
  verse = verses.parse("@ 101 {scheme}\n{text}")[0]
  reviewed = reviews.review(verse, samples.merged())
  var report = Report.new()
  report.add("card", verse, reviewed)
  printed = report.text()

  unknown = parts.map(((_, word)) => "{word.blank}").filter(blank => not blank.is_empty())
  (body, blanks) = printed.cut_text("add their sounds.\n")
  expect (blanks else "").lines().map(blank => "{blank}") == Set.of(unknown).keys()
  expect body.count("?") == unknown.size
  expect body.count("stumble: ") == reviewed.sum(line => line.stumbles?.size else 0)
  expect body.count("missed rhyme: ") == reviewed.count(line => line.rhyme is :missed(_, _))
}

table NotedWord | text: Str | first: Str {
  to            | "to"      | "T UW1"
  a             | "a"       | "AH0"
  past          | "read"    | "R EH1 D"
  all           | "every"   | "EH1 V ER0 IY0"
  gift          | "present" | "P R EH1 Z AH0 N T"
}

// The claims end at the review, so this reads the stresses and the notes that are printed.
test "a line shows the stresses that it's judged by, and notes each way but a first" (
  line: [NotedWord; 5],
  strong: [Bool; 7],
) {
  pattern = strong.map(is_strong => if is_strong { "1" } else { "0" }).join("")
  card = "@ {pattern} X\n{line.map(word => word.text).join(" ")}"
  merged = samples.merged("to  T UW1\nto  T AH0")
  said = reviews.review(verses.parse(card)[0], merged)[0].words
    .filter_map(word => word.pronunciation.map(each => each.text()))
  rows = report_on(card, merged).body.lines().map(row => "{row.trim()}")

  var notes = List<Text>()
  for at, word in line {
    expect rows[2].words().get(at)?.bytes == said[at].bytes.filter(byte => byte.is_digit())
    if said[at] != word.first { notes.push("say \"{word.text}\" as {said[at]}") }
  }

  expect rows.filter(row => row.starts_with("say ")) == notes
  expect said[..4].all(sounds => sounds != "T AH0" and sounds != "R IY1 D")
}
