// Splits a line of verse into words, and looks them up.
import unicode
import ./lexicon { Entry, Lexicon }
import ./spelling

pub data Word { text: Text, entry: Entry }

// These can be part of a word, as in "'tis", "a.m." and "mother-in-law", or punctuation around one.
const joiners = ascii_set("'.-")

pub fn look_up(line: Str, merged: Lexicon) -> List<Word> {
  var found = List<Word>()
  for token in without_punctuation(line).words() {
    word = look_up_token(token, merged) else continue
    if word.entry.is_unknown() and word.text.has('-') {
      found += token.split('-').filter_map(part => look_up_token(part, merged))
    } else {
      found.push(word)
    }
  }

  found
}

// Puts a space in place of whatever can't be part of a word.
fn without_punctuation(line: Str) -> Text {
  chars = spelling.plain(line).replace("--", " ").replace("..", " ").char_list()
  var text = ""
  for at, char in chars {
    is_in_number = char is ',' | ':' | '/'
      and 0 < at < chars.size - 1
      and chars[at - 1].is_digit()
      and chars[at + 1].is_digit()
    text.push_char(if is_silent(char) and not is_in_number { ' ' } else { char })
  }

  text
}

// Digits and symbols are read aloud. To drop one would be to guess that it has no syllables.
fn is_silent(char: Char) -> Bool {
  if char is '\'' | '.' | '-' | '&' | '%' | '#' | '@' | '§' { return false }
  char.is_space() or unicode.category(char).label.starts_with("P")
}

// Returns none if the token is only punctuation.
fn look_up_token(token: Str, merged: Lexicon) -> Word? {
  start = token.skip(0, joiners)
  if start == token.size { return none }
  bare = token.trim_chars(joiners)
  before = if token[..start].ends_with("'") { "'" } else { "" }
  rest = token[start + bare.size..]
  after = if rest.starts_with("'") { "'" } else { "" }

  // An apostrophe usually belongs to the word, and a full stop to the sentence.
  var forms: List<Text> = ["{before}{bare}{after}", "{before}{bare}", "{bare}{after}", bare]
  if rest.starts_with(".") { forms.push("{bare}.") }
  text = forms.first_where(form => not merged.entry(spelling.key(form)).is_unknown()) else bare

  Word { text, entry: merged.entry(spelling.key(text)) }
}
