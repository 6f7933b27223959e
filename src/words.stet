// Splits a line of verse into words, and looks them up. The top of fields.stet shows the steps.
import unicode
import ./fields { Field, Span }
import ./lexicon { Entry, Lexicon }
import ./spelling { is_mark, joiners }

pub data Word { text: Text, entry: Entry }

// The joiners that may just be punctuation at a word's end, however the word is listed.
const loose_marks = ascii_set(".-")

pub fn look_up(line: Str, merged: Lexicon) -> List<Word> {
  // Nothing that's read aloud is dropped.
  claim every field in unicode.words(spelling.plain(line)) {
    is_read(field.char_list(), result.map(word => word.text))
  }

  // Each word has just the pronunciations that are listed for it.
  claim every word in result { is_as_listed(word, merged) }

  split_line(line, merged).map(text => look_up_word(text, merged))
}

fn look_up_word(text: Str, merged: Lexicon) -> Word {
  claim result.text == text and is_as_listed(result, merged)

  var entry = merged.entry(spelling.key(text))
  if has_loose_end(text) and not entry.is_unknown() {
    entry.add_all(merged.entry(spelling.key(text.trim_chars(joiners))))
  }

  Word { text, entry }
}

fn split_line(line: Str, merged: Lexicon) -> List<Text> {
  claim every field in unicode.words(spelling.plain(line)) { is_read(field.char_list(), result) }

  unicode.words(spelling.plain(line)).flat_map(field => split_field(field.char_list(), merged))
}

fn split_field(chars: [Char], merged: Lexicon) -> List<Text> {
  claim is_read(chars, result)

  // This is only for speed. Most fields have no marks, and the steps would find just one word.
  if not chars.any(char => is_mark(char)) {
    whole = Text.from_chars(chars)
    prove is_stretch(chars, Span { start: 0, end: chars.size }, [whole])
    return [whole]
  }

  field = Field(chars)
  spans = field.words(listed_words(field, merged))
  found = spans.map(span => field.text(span))

  // The spans cover all that's spoken, and each becomes a word.
  prove every span in spans { is_stretch(chars, span, found) }
  found
}

// Step 4: returns the spans that spell listed words, by rank and then from the left.
fn listed_words(field: Field, merged: Lexicon) -> List<Span> {
  var listed =
    field.possible_words(merged.shapes).filter(span => is_usable(field.text(span), merged))
  listed.sort_by(span => rank(field, span, merged))
  listed
}

// Of listed spellings that overlap, the lowest wins. Each of these only breaks a tie in those above
// it. The last two favor the marks that are less likely to be there by chance.
type Rank {
  stems_left_out: Int,     // "x-ray" beats "ray!!!!"
  chars_left_out: Int,     // "Yahoo!!" beats "Yahoo!"
  has_only_joiners: Bool,  // "em!" beats "'em"
  is_doubtful: Bool,       // the house's "ish." beats the dictionary's "-ish"
}

Rank is Ordered

fn rank(field: Field, span: Span, merged: Lexicon) -> Rank {
  Rank {
    stems_left_out: field.stems_left_out(span),
    chars_left_out: field.chars.size - span.size(),
    has_only_joiners: field.has_only_joiners(span),
    is_doubtful: is_doubtful(field.text(span), merged),
  }
}

// A doubtful spelling gives way to a shorter one that isn't. So "in." is "in" and not CMU's "inch",
// but "a.m." keeps its full stop.
fn is_usable(word: Str, merged: Lexicon) -> Bool {
  if not merged.knows(spelling.key(word)) { return false }
  if not is_doubtful(word, merged) { return true }
  shorter = shorter_spellings(word)
  not shorter.any(each => merged.knows(spelling.key(each)) and not is_doubtful(each, merged))
}

// Returns what the word might be if some of its outer joiners are just punctuation.
fn shorter_spellings(word: Str) -> [Str; 4] {
  bare = word.trim_chars(joiners)
  start = word.skip(0, joiners)
  [
    bare,                          // all of them are, as in "in."
    word.trim_chars(loose_marks),  // all but its apostrophes, as in "'n'."
    word[start..],                 // those at its start, as in "'em." if the house lists "em."
    word[..start + bare.size],     // those at its end, as in "-ish." if the house lists "-ish"
  ]
}

// Its full stop or hyphen is more likely the sentence's, so it's kept only if the word needs it.
fn is_doubtful(word: Str, merged: Lexicon) -> Bool {
  has_loose_end(word) and not is_from_house(word, merged)
}

fn has_loose_end(word: Str) -> Bool { word.trim_chars(loose_marks).size < word.size }

fn is_from_house(word: Str, merged: Lexicon) -> Bool {
  not merged.entry(spelling.key(word)).house.is_empty()
}

// --- The terms that the claims are written in ---

// The word has just the pronunciations that are listed for its spelling, and the house's count as
// the house's. A known word such as "Sun." has those of "sun" too.
spec fn is_as_listed(word: Word, merged: Lexicon) -> Bool {
  own = merged.entry(spelling.key(word.text))
  if own.is_unknown() or not has_loose_end(word.text) { return word.entry == own }
  word.entry.is_union_of(own, merged.entry(spelling.key(word.text.trim_chars(joiners))))
}

// One of the words is this stretch of the field.
spec fn is_stretch(field: [Char], span: Span, words: [Text]) -> Bool {
  0 <= span.start <= span.end <= field.size
    and words.has(Text.from_chars(field[span.start..span.end]))
}

spec fn is_read(field: [Char], words: [Text]) -> Bool {
  every at in 0..field.size {
    if fields.is_spoken(field, at) {
      any span: Span {
        span.start <= at < span.end and is_stretch(field, span, words)
      }
    }
  }
}
