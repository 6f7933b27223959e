// Splits a line of verse into words, and looks them up.
import unicode
import ./lexicon { Entry, Lexicon }
import ./spelling { is_mark }

pub data Word { text: Text, entry: Entry }

// These can be part of a word, as in "'tis", "a.m." and "mother-in-law", or punctuation around one.
const joiners = ascii_set("'.-")
const loose_marks = ascii_set(".-")

// The text is the token's bare word, with at most the one joiner that's on each side of it.
spec fn is_form_of(text: [u8], token: Str) -> Bool {
  bare = token.trim_chars(joiners)
  start = token.skip(0, joiners)
  before = token[..start].last_bytes(1).bytes
  after = token[start + bare.size..].first_bytes(1).bytes
  text == bare or text == before + bare or text == bare + after or text == before + bare + after
}

// The word has just the pronunciations that are listed for its spelling, and the house's count as
// the house's. A known word such as "Sun." has those of "sun" too.
spec fn is_as_listed(word: Word, merged: Lexicon) -> Bool {
  own = merged.entry(spelling.key(word.text))
  if own.is_unknown() or not has_loose_end(word.text) { return word.entry == own }
  word.entry.is_union_of(own, merged.entry(spelling.key(word.text.trim_chars(joiners))))
}

spec fn is_punctuation(token: Str) -> Bool {
  every byte in token.bytes { joiners.has(byte) }
}

spec fn is_among(token: Str, found: [Word]) -> Bool {
  is_punctuation(token) or any word in found { is_form_of(word.text, token) }
}

// The token is read whole, or else each of its hyphenated parts is.
spec fn is_read(token: Str, found: [Word]) -> Bool {
  is_among(token, found) or every part in token.split('-') { is_among(part, found) }
}

pub fn look_up(line: Str, merged: Lexicon) -> List<Word> {
  // No word is skipped, and each has just the pronunciations that are listed for it.
  claim every token in without_punctuation(line, merged).words() { is_read(token, result) }
  claim every word in result { is_as_listed(word, merged) }

  var found = List<Word>()
  text = without_punctuation(line, merged)
  tokens = text.words().list()
  for at, token in tokens {
    invariant every done in tokens[..at] { is_read(done, found) }

    add_words(edit found, token, merged)
  }

  found
}

fn add_words(edit found: List<Word>, token: Str, merged: Lexicon) {
  claim (old found).is_prefix_of(found) and is_read(token, found)
  claim every word in found[old found.size..] { is_as_listed(word, merged) }

  word = look_up_token(token, merged) else return
  if word.entry.is_unknown() and word.text.has('-') {
    found += look_up_parts(token, merged)
  } else {
    found.push(word)
  }
}

fn look_up_parts(token: Str, merged: Lexicon) -> List<Word> {
  claim every part in token.split('-') { is_among(part, result) }
  claim every word in result { is_as_listed(word, merged) }

  var found = List<Word>()
  parts = token.split('-').list()
  for at, part in parts {
    invariant every done in parts[..at] { is_among(done, found) }

    if look_up_token(part, merged) is some(word) { found.push(word) }
  }

  found
}

// Puts a space in place of whatever isn't part of a word.
fn without_punctuation(line: Str, merged: Lexicon) -> Text {
  unicode.words(spelling.plain(line))
    .map(field => listed_with_marks(field, merged) else blank_out(field))
    .join(" ")
}

// Finds a word such as "w/" or "Yahoo!", which is listed with marks that would be blanked out.
fn listed_with_marks(field: Str, merged: Lexicon) -> Text? {
  if not field.chars.any(char => is_silent(char)) { return none }
  (lead, rest) = unicode.split_prefix_where(field, char => is_mark(char))
  (bare, trail) = unicode.split_suffix_where(rest, char => is_mark(char))
  if bare.is_empty() { return none }

  before = lead.char_list().last().map(mark => "{mark}") else ""
  forms(before, bare, unicode.first_graphemes(trail, 1))
    .first_where(form => form.chars.any(char => is_silent(char)) and is_known(form, merged))
}

fn blank_out(field: Str) -> Text {
  chars = field.replace("--", " ").replace("..", " ").char_list()
  var text = "", at = 0
  for run in chars.chunks_by(char => is_silent(char)) {
    if not is_silent(run[0]) or is_inside_word(chars[..at], run, chars[at + run.size..]) {
      for char in run { text.push_char(char) }
    } else {
      text.push(' ')
    }

    at += run.size
  }

  text
}

// To cut "friend(s)" or "1,000" at its marks would be to count pieces that aren't words.
fn is_inside_word(before: [Char], marks: [Char], after: [Char]) -> Bool {
  (some(left), some(right)) = (before.last(), after.first()) else return false
  if marks is [',' | '/'] { return left.is_digit() and right.is_digit() }

  not marks.any(mark => separates_words(mark))
    and not unicode.is_punctuation_or_symbol(left)
    and not unicode.is_punctuation_or_symbol(right)
}

fn separates_words(mark: Char) -> Bool {
  mark.is_space() or mark is ',' | '/' | '…' or unicode.category(mark).label == "Pd"
}

fn is_silent(char: Char) -> Bool { is_mark(char) and char is not ('\'' | '.' | '-') }

// Returns none if the token is only punctuation.
fn look_up_token(token: Str, merged: Lexicon) -> Word? {
  claim (result is none) == is_punctuation(token)
  claim if result is some(word) { is_form_of(word.text, token) and is_as_listed(word, merged) }

  start = token.skip(0, joiners)
  if start == token.size { return none }
  bare = token.trim_chars(joiners)
  after = token[start + bare.size..].first_bytes(1)
  known = forms(token[..start].last_bytes(1), bare, after).filter(form => is_known(form, merged))
  if known.is_empty() {
    return Word { text: bare, entry: merged.entry(spelling.key(bare)) }
  }

  // An apostrophe usually belongs to the word, and a full stop to the sentence, unless the house
  // says otherwise.
  text =
    known.first_where(form => not has_loose_end(form) or is_from_house(form, merged)) else known[0]

  var entry = merged.entry(spelling.key(text))
  if has_loose_end(text) {
    entry.add_all(merged.entry(spelling.key(text.trim_chars(joiners))))
  }

  Word { text, entry }
}

// Returns the ways to spell a word with or without the marks beside it, the fullest first.
fn forms(before: Str, bare: Str, after: Str) -> List<Text> {
  ["{before}{bare}{after}", "{before}{bare}", "{bare}{after}", bare]
}

// A full stop or a hyphen at either end may just be punctuation, however the word is listed.
fn has_loose_end(word: Str) -> Bool { word.trim_chars(loose_marks).size < word.size }

fn is_known(word: Str, merged: Lexicon) -> Bool {
  not merged.entry(spelling.key(word)).is_unknown()
}

fn is_from_house(word: Str, merged: Lexicon) -> Bool {
  not merged.entry(spelling.key(word)).house.is_empty()
}
