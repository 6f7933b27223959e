// The file format of a dictionary and of a house list. Each line is a word, an optional variant
// number, and the word's sounds.
import unicode
import ./input { BadLine, Line }
import ./lexicon { Lexicon, Record }
import ./pronunciations { Pronunciation }
import ./spelling

pub fn parse(contents: [u8]) -> List<Record> {
  input.lines(contents).filter_map(line => parse_line(line))
}

// Returns none for a blank entry.
fn parse_line(line: Line) -> Record? {
  text = spelling.plain(line.text)
  fields = unicode.words(text)
  key = without_variant(spelling.key(fields[0]))
  if key.is_empty() or input.is_comment(key) or has_variant(key) {
    fail BadLine { number: line.number, message: "expected a word, and at most one variant number" }
  }

  // A variant number is only a label, since each list numbers its own from the start.
  start = if fields.get(1) is some(second) and is_variant(second) { 2 } else { 1 }
  rest = fields[start..]
  sounds = rest[..rest.find_where(field => field.starts_with("#")) else rest.size]

  // A blank entry that hasn't been filled in yet says nothing about its word.
  if sounds.is_empty() { return none }

  pronunciation = pronunciations.parse(sounds) catch e {
    fail BadLine { number: line.number, message: e.message() }
  }

  // The D of "VITAMIN D  V AY1 T…" is a sound too, so only the gap shows that it's a second word.
  head_size = if without_variant(fields[0]) == fields[0] { start } else { 1 }
  if fields_before_wide_gap(text) is some(count) and head_size < count < start + sounds.size {
    message = "expected just one word and its variant number before a tab or two spaces"
    fail BadLine { number: line.number, message }
  }

  Record { key, pronunciation }
}

// A wide gap is a tab, or two or more spaces of any kind. Returns none if the line has no such gap.
fn fields_before_wide_gap(line: Str) -> Int? {
  var count = 0, was_space = false
  for char in line.chars {
    is_space = char.is_space()
    if is_space and not was_space { count += 1 }
    if char == '\t' or (is_space and was_space) { return count }
    was_space = is_space
  }

  none
}

fn is_number(text: Str) -> Bool {
  not text.is_empty() and text.bytes.all(byte => byte.is_digit())
}

// Matches "2" and "(12)", but not the "16" of "sweet 16".
fn is_variant(field: Str) -> Bool {
  (field.size == 1 and is_number(field)) or without_variant(field).is_empty()
}

pub fn has_variant(word: Str) -> Bool { without_variant(word) != word }

// Turns "read(2)" into "read".
fn without_variant(field: Str) -> Str {
  (word, some(rest)) = field.cut_last('(') else return field
  if rest.strip_suffix(")") is some(number) and is_number(number) { word } else { field }
}

// A word has a line for each of its pronunciations, in order.
spec fn lines_for(key: Text, listed: [Pronunciation]) -> [u8] {
  last = listed.last() else return []
  variant = if listed.size == 1 {
    "".bytes
  } else {
    "(".bytes + signed_decimal(listed.size) + ")".bytes
  }

  lines_for(key, listed[..listed.size - 1])
    + key.bytes
    + variant
    + "  ".bytes
    + last.spelled()
    + "\n".bytes
}

// Returns a list that can be read again, sorted by word, with the variants numbered afresh.
pub fn format(merged: Lexicon) -> Text {
  claim result == merged.sorted_keys().flat_map(key => lines_for(key, merged.listed(key)))

  var text = ""
  keys = merged.sorted_keys()
  for key in keys {
    text.add(format_entry(key, merged.entry(key).pronunciations()))
  }

  text
}

fn format_entry(key: Text, listed: [Pronunciation]) -> Text {
  claim result == lines_for(key, listed)

  var text = ""
  for index, pronunciation in listed {
    variant = if index == 0 { "" } else { "({index + 1})" }
    text.add("{key}{variant}  {pronunciation.text()}\n")
  }

  text
}
