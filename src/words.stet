// Splits a line of verse into words, and looks them up.
import unicode
import ./lexicon { Entry, Lexicon }
import ./spelling

pub data Word { text: Text, entry: Entry }

// These can be part of a word, as in "'tis", "a.m." and "mother-in-law", or punctuation around one.
const joiners = ascii_set("'.-")

// The text is the token's bare word, with at most an apostrophe before it, and an apostrophe or a
// full stop after it.
spec fn is_form_of(text: [u8], token: Str) -> Bool {
  bare = token.trim_chars(joiners)
  text == bare
    or text == "'".bytes + bare
    or text == bare + "'".bytes
    or text == "'".bytes + bare + "'".bytes
    or text == bare + ".".bytes
}

spec fn is_punctuation(token: Str) -> Bool {
  every byte in token.bytes { joiners.has(byte) }
}

spec fn is_among(token: Str, found: [Word]) -> Bool {
  is_punctuation(token) or any word in found { is_form_of(word.text, token) }
}

// The token is read whole, or else each of its hyphenated parts is.
spec fn is_read(token: Str, found: [Word]) -> Bool {
  is_among(token, found) or every part in token.split('-') { is_among(part, found) }
}

pub fn look_up(line: Str, merged: Lexicon) -> List<Word> {
  // No word is skipped, and each has just the pronunciations that are listed for its own spelling.
  claim every token in without_punctuation(line).words() { is_read(token, result) }
  claim every word in result {
    word.entry.listed() == merged.listed(spelling.key(word.text))
  }

  var found = List<Word>()
  for token in without_punctuation(line).words() { add_words(edit found, token, merged) }
  found
}

fn add_words(edit found: List<Word>, token: Str, merged: Lexicon) {
  claim (old found).is_prefix_of(found) and is_read(token, found)
  claim every word in found[old found.size..] {
    word.entry.listed() == merged.listed(spelling.key(word.text))
  }

  word = look_up_token(token, merged) else return
  if word.entry.is_unknown() and word.text.has('-') {
    found += look_up_parts(token, merged)
  } else {
    found.push(word)
  }
}

fn look_up_parts(token: Str, merged: Lexicon) -> List<Word> {
  claim every part in token.split('-') { is_among(part, result) }
  claim every word in result {
    word.entry.listed() == merged.listed(spelling.key(word.text))
  }

  var found = List<Word>()
  parts = token.split('-').list()
  for at, part in parts {
    invariant every done in parts[..at] { is_among(done, found) }

    if look_up_token(part, merged) is some(word) { found.push(word) }
  }

  found
}

// Puts a space in place of whatever isn't part of a word.
fn without_punctuation(line: Str) -> Text {
  chars = spelling.plain(line).replace("--", " ").replace("..", " ").char_list()
  var text = "", at = 0
  for run in chars.chunks_by(char => is_silent(char)) {
    if not is_silent(run[0]) or is_inside_word(chars[..at], run, chars[at + run.size..]) {
      for char in run { text.push_char(char) }
    } else {
      text.push(' ')
    }

    at += run.size
  }

  text
}

// To cut "friend(s)" or "1,000" at its marks would be to count pieces that aren't words.
fn is_inside_word(before: [Char], marks: [Char], after: [Char]) -> Bool {
  (some(left), some(right)) = (before.last(), after.first()) else return false
  if marks is [',' | '/'] { return left.is_digit() and right.is_digit() }

  not marks.any(mark => separates_words(mark))
    and not unicode.is_punctuation_or_symbol(left)
    and not unicode.is_punctuation_or_symbol(right)
}

fn separates_words(mark: Char) -> Bool {
  mark.is_space() or mark is ',' | '/' | '…' or unicode.category(mark).label == "Pd"
}

// Digits and symbols are read aloud. To drop one would be to guess that it has no syllables.
fn is_silent(char: Char) -> Bool {
  if char is '\'' | '.' | '-' | '&' | '%' | '#' | '@' | '§' { return false }
  char.is_space() or unicode.category(char).label.starts_with("P")
}

// Returns none if the token is only punctuation.
fn look_up_token(token: Str, merged: Lexicon) -> Word? {
  claim (result is none) == is_punctuation(token)
  claim if result is some(word) { is_form_of(word.text, token) }
  claim if result is some(word) {
    word.entry.listed() == merged.listed(spelling.key(word.text))
  }

  start = token.skip(0, joiners)
  if start == token.size { return none }
  bare = token.trim_chars(joiners)
  before = if token[..start].ends_with("'") { "'" } else { "" }
  rest = token[start + bare.size..]
  after = if rest.starts_with("'") { "'" } else { "" }

  // An apostrophe usually belongs to the word, and a full stop to the sentence.
  var forms: List<Text> = ["{before}{bare}{after}", "{before}{bare}", "{bare}{after}", bare]
  if rest.starts_with(".") { forms.push("{bare}.") }
  text = forms.first_where(form => not merged.entry(spelling.key(form)).is_unknown()) else bare

  Word { text, entry: merged.entry(spelling.key(text)) }
}
