// The file format of a dictionary and of a house list. Each line is a word, an optional variant
// number, and the word's sounds.
import unicode
import ./input { BadLine, Line }
import ./lexicon { Lexicon, Record }
import ./pronunciations { Pronunciation }
import ./spelling

pub fn parse(contents: [u8]) -> List<Record> {
  input.lines(contents).filter_map(line => parse_line(line))
}

// Returns none for a blank entry, which says nothing about its word until it's filled in.
fn parse_line(line: Line) -> Record? {
  text = spelling.plain(line.text)
  all_fields = unicode.words(text)
  fields = without_comment(all_fields)
  key = parse_word(fields[0], line.number)
  sounds = sound_fields(fields)
  if sounds.is_empty() { return none }

  pronunciation = parse_sounds(sounds, line.number)
  refuse_second_word(text, fields, sounds, line.number)
  Record { key, pronunciation }
}

// A comment begins with a "#" after the word. The word may begin with one itself, as "#1" does.
fn without_comment(fields: [Str]) -> [Str] {
  at = fields[1..].find_where(field => field.starts_with("#")) else return fields
  fields[..at + 1]
}

// Returns the word's key.
fn parse_word(field: Str, number: Int) -> Text {
  key = without_variant(spelling.key(field))
  if key.is_empty() or input.is_comment(key) or has_variant(key) {
    fail BadLine { number, message: "expected a word, and at most one variant number" }
  }

  key
}

// Skips the word and any variant number. That's only a label, since each list numbers its own.
fn sound_fields(fields: [Str]) -> [Str] {
  if fields.get(1) is some(second) and is_variant(second) { fields[2..] } else { fields[1..] }
}

fn parse_sounds(sounds: [Str], number: Int) -> Pronunciation {
  pronunciations.parse(sounds) catch e { fail BadLine { number, message: e.message() } }
}

// A second word may also be a sound, as in "vitamin D". Then only its case or a gap gives it away.
fn refuse_second_word(line: Str, fields: [Str], sounds: [Str], number: Int) {
  if case_shows_second_word(sounds) {
    message = "{sounds[0]} looks like a second word, since the sounds are in capitals"
    fail BadLine { number, message }
  }

  if gap_shows_second_word(line, fields) {
    message = "expected just one word and its variant number before a tab or two spaces"
    fail BadLine { number, message }
  }
}

// A small consonant comes ahead of sounds in capitals, as in "vitamin d V AY1 T…". A few words,
// such as "hmm", really have no vowel, and are read whatever their case.
fn case_shows_second_word(sounds: [Str]) -> Bool {
  not is_in_capitals(sounds[0])
    and not has_stress_digit(sounds[0])
    and sounds[1..].all(is_in_capitals)
    and sounds[1..].any(has_stress_digit)
}

fn is_in_capitals(sound: Str) -> Bool { sound == sound.upper_ascii() }

fn has_stress_digit(sound: Str) -> Bool { sound.bytes.any(byte => byte.is_digit()) }

// More than a word and one variant number come before the first wide gap, as in
// "VITAMIN D  V AY1 T…". A gap after the last sound only sets off a comment.
fn gap_shows_second_word(line: Str, fields: [Str]) -> Bool {
  count = fields_before_wide_gap(line) else return false
  count < fields.size and match fields[..count] {
    [_] => false
    [word, second] => has_variant(word) or not is_variant(second)
    else => true
  }
}

// A wide gap is a tab, or two or more spaces of any kind. Returns none if the line has no such gap.
fn fields_before_wide_gap(line: Str) -> Int? {
  var count = 0, was_space = false
  for char in line.chars {
    is_space = char.is_space()
    if is_space and not was_space { count += 1 }
    if char == '\t' or (is_space and was_space) { return count }
    was_space = is_space
  }

  none
}

fn is_number(text: Str) -> Bool {
  not text.is_empty() and text.bytes.all(byte => byte.is_digit())
}

// Matches "2" and "(12)", but not the "16" of "sweet 16".
fn is_variant(field: Str) -> Bool {
  (field.size == 1 and is_number(field)) or without_variant(field).is_empty()
}

pub fn has_variant(word: Str) -> Bool { without_variant(word) != word }

// Turns "read(2)" into "read".
fn without_variant(field: Str) -> Str {
  (word, some(rest)) = field.cut_last('(') else return field
  if rest.strip_suffix(")") is some(number) and is_number(number) { word } else { field }
}

// A word has a line for each of its pronunciations, in order.
spec fn lines_for(key: Text, listed: [Pronunciation]) -> [u8] {
  last = listed.last() else return []
  variant = if listed.size == 1 {
    "".bytes
  } else {
    "(".bytes + signed_decimal(listed.size) + ")".bytes
  }

  lines_for(key, listed[..listed.size - 1])
    + key.bytes
    + variant
    + "  ".bytes
    + last.spelled()
    + "\n".bytes
}

// Returns a list that can be read again, sorted by word, with the variants numbered afresh.
pub fn format(merged: Lexicon) -> Text {
  claim result == merged.sorted_keys().flat_map(key => lines_for(key, merged.listed(key)))

  var text = ""
  keys = merged.sorted_keys()
  for key in keys {
    text.add(format_entry(key, merged.entry(key).pronunciations()))
  }

  text
}

fn format_entry(key: Text, listed: [Pronunciation]) -> Text {
  claim result == lines_for(key, listed)

  var text = ""
  for index, pronunciation in listed {
    variant = if index == 0 { "" } else { "({index + 1})" }
    text.add("{key}{variant}  {pronunciation.text()}\n")
  }

  text
}
