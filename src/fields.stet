// A field is what stands between two spaces in a line of verse. Its words are found in five steps.
// Take the field `“Yahoo!—w/o,friend(s)”`, where "Yahoo", "Yahoo!", "w" and "w/o" are listed.
//
// 1. `roles_of` says what each character does. The dash, the slash and the comma are separators,
//    which cut. The other marks are decorations, which don't.
// 2. `stems_of` joins the spoken characters into stems, whatever is listed. Here they're "Yahoo",
//    "w", "o" and "friend(s". A word may take in several stems, but never part of one.
// 3. `Field.possible_words` finds the spans that have a listed word's shape, and could be a word.
// 4. words.stet looks those up, and ranks the ones that are listed: "w/o", "Yahoo!", "Yahoo", "w".
// 5. `Field.words` takes each of those that doesn't overlap a better one. Any stem that's left is
//    an unknown word, and gets its own brackets back. That gives "Yahoo!", "w/o" and "friend(s)".
import unicode
import ./shapes { Shape, pieces_of }
import ./spelling { is_joiner, is_mark }
import ./word_lists

part fields/roles, fields/stems, fields/possible_words, fields/brackets

pub data Span { start: Int, end: Int }

pub fn Span.size(self) -> Int { @end - @start }

fn Span.has(self, at: Int) -> Bool { @start <= at < @end }

pub type Field {
  pub readonly chars: List<Char>,
  roles: List<Role>,
  touches_letter: List<Bool>,
  stems: List<Span>,
}
  claim covers_all_spoken(@stems, @chars)

pub fn Field.new(take chars: List<Char>) -> Field {
  claim result.chars == chars

  roles = roles_of(chars)
  stems = stems_of(chars, roles)
  touches_letter = touching_letters(roles)
  Field { chars, roles, touches_letter, stems }
}

pub fn Field.text(self, span: Span) -> Text { Text.from_chars(@chars[span.start..span.end]) }

// Positions among a field's stems, from `first` up to `end`.
type StemRange { first: Int, end: Int }

fn StemRange.count(self) -> Int { @end - @first }

// Returns the stems that the span overlaps.
fn Field.stems_under(self, span: Span) -> StemRange {
  StemRange {
    first: @stems.partition_point(stem => stem.end <= span.start),
    end: @stems.partition_point(stem => stem.start < span.end),
  }
}

pub fn Field.stems_left_out(self, span: Span) -> Int { @stems.size - @stems_under(span).count() }

// Whether the span's only marks are joiners. That's so of "a.m.", but not of "w/o" or "Yahoo!".
pub fn Field.has_only_joiners(self, span: Span) -> Bool {
  @chars[span.start..span.end].all(char => is_joiner(char) or not is_mark(char))
}

// Returns the field's words in order. They're the listed spans, apart from any that overlaps one
// that's ahead of it in the list, and the stems that those leave.
pub fn Field.words(self, listed: [Span]) -> List<Span> {
  claim covers_all_spoken(result, @chars)

  var found = List<Span>(), is_taken = List.filled(@chars.size, false)
  for span in listed {
    if not is_taken[span.start..span.end].has(true) {
      is_taken[span.start..span.end].fill(true)
      found.push(span)
    }
  }

  for done, stem in @stems {
    invariant every at in 0..is_taken.size {
      if is_taken[at] { covers(found, at) }
    }

    invariant every at: Int {
      if covers(@stems[..done], at) { covers(found, at) }
    }

    if is_taken[stem.start..stem.end].has(false) {
      word = @with_brackets(stem)
      found.push(if is_taken[word.start..word.end].has(true) { stem } else { word })
    }
  }

  found.sort_by(span => span.start)
  found
}

// Returns where the run of such items that ends at `end` begins.
fn run_start<T>(items: [T], end: Int, is_in_run: fn(T) -> Bool) -> Int {
  if items[..end].find_last_where(item => not is_in_run(item)) is some(at) { at + 1 } else { 0 }
}

// --- The terms that the claims are written in ---

spec fn covers(spans: [Span], at: Int) -> Bool {
  any span in spans { span.start <= at < span.end }
}

// Three or more underscores that touch no letter or digit.
spec fn is_name_slot(chars: [Char], span: Span) -> Bool {
  0 <= span.start
    and span.start + 3 <= span.end <= chars.size
    and every at in span.start..span.end { chars[at] == '_' }
    and bounds_slot(chars.get(span.start - 1))
    and bounds_slot(chars.get(span.end))
}

spec fn bounds_slot(neighbor: Char?) -> Bool {
  char = neighbor else return true
  char != '_' and unicode.is_punctuation_or_symbol(char)
}

// The character is one that's read aloud, or that stands for a name.
pub spec fn is_spoken(chars: [Char], at: Int) -> Bool {
  not is_mark(chars[at])
    or any span: Span { span.start <= at < span.end and is_name_slot(chars, span) }
}

spec fn covers_all_spoken(spans: [Span], chars: [Char]) -> Bool {
  every at in 0..chars.size { covers(spans, at) or not is_spoken(chars, at) }
}
