// Splits a line of verse into words, and looks them up.
import unicode
import ./fields { Field, Span }
import ./lexicon { Entry, Lexicon }
import ./spelling { is_mark, joiners }

pub data Word { text: Text, entry: Entry }

const loose_marks = ascii_set(".-")

// The word has just the pronunciations that are listed for its spelling, and the house's count as
// the house's. A known word such as "Sun." has those of "sun" too.
spec fn is_as_listed(word: Word, merged: Lexicon) -> Bool {
  own = merged.entry(spelling.key(word.text))
  if own.is_unknown() or not has_loose_end(word.text) { return word.entry == own }
  word.entry.is_union_of(own, merged.entry(spelling.key(word.text.trim_chars(joiners))))
}

// One of the words is this stretch of the field.
spec fn is_stretch(field: [Char], span: Span, words: [Text]) -> Bool {
  0 <= span.start <= span.end <= field.size
    and words.has(Text.from_chars(field[span.start..span.end]))
}

spec fn is_read(field: [Char], words: [Text]) -> Bool {
  every at in 0..field.size {
    if fields.is_spoken(field, at) {
      any span: Span {
        span.start <= at < span.end and is_stretch(field, span, words)
      }
    }
  }
}

pub fn look_up(line: Str, merged: Lexicon) -> List<Word> {
  // Nothing that's read aloud is dropped.
  claim every field in unicode.words(spelling.plain(line)) {
    is_read(field.char_list(), result.map(word => word.text))
  }

  // Each word has just the pronunciations that are listed for it.
  claim every word in result { is_as_listed(word, merged) }

  split_line(line, merged).map(text => look_up_word(text, merged))
}

fn look_up_word(text: Str, merged: Lexicon) -> Word {
  claim result.text == text and is_as_listed(result, merged)

  var entry = merged.entry(spelling.key(text))
  if has_loose_end(text) and not entry.is_unknown() {
    entry.add_all(merged.entry(spelling.key(text.trim_chars(joiners))))
  }

  Word { text, entry }
}

fn split_line(line: Str, merged: Lexicon) -> List<Text> {
  claim every field in unicode.words(spelling.plain(line)) { is_read(field.char_list(), result) }

  unicode.words(spelling.plain(line)).flat_map(field => split_field(field.char_list(), merged))
}

fn split_field(chars: [Char], merged: Lexicon) -> List<Text> {
  claim is_read(chars, result)

  if not chars.any(char => is_mark(char)) {
    whole = Text.from_chars(chars)
    prove is_stretch(chars, Span { start: 0, end: chars.size }, [whole])
    return [whole]
  }

  field = Field(chars)
  var listed =
    field.possible_words(merged.shapes).filter(span => is_usable(field.text(span), merged))
  listed.sort_by(span => rank(field, span, merged))
  field.words(listed).map(span => field.text(span))
}

// Of listed spellings that overlap, the lowest wins. A whole word beats its parts, and then the
// longest wins. A tie goes to the marks that are less likely to be there by chance.
fn rank(field: Field, span: Span, merged: Lexicon) -> (Int, Int, Bool, Bool) {
  (
    -field.stem_count(span),
    -span.size(),
    field.has_only_joiners(span),
    is_doubtful(field.text(span), merged),
  )
}

fn is_usable(word: Str, merged: Lexicon) -> Bool {
  if not merged.knows(spelling.key(word)) { return false }
  if not is_doubtful(word, merged) { return true }

  bare = word.trim_chars(joiners)
  start = word.skip(0, joiners)
  shorter = [bare, word.trim_chars(loose_marks), word[start..], word[..start + bare.size]]
  not shorter.any(form => merged.knows(spelling.key(form)) and not is_doubtful(form, merged))
}

// Its full stop or hyphen is more likely the sentence's, so it's kept only if the word needs it.
fn is_doubtful(word: Str, merged: Lexicon) -> Bool {
  has_loose_end(word) and not is_from_house(word, merged)
}

// A full stop or a hyphen at either end may just be punctuation, however the word is listed.
fn has_loose_end(word: Str) -> Bool { word.trim_chars(loose_marks).size < word.size }

fn is_from_house(word: Str, merged: Lexicon) -> Bool {
  not merged.entry(spelling.key(word)).house.is_empty()
}
