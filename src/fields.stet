// A field is what stands between two spaces in a line of verse. This works out where its words can
// begin and end, whatever the word lists hold.
import unicode
import ./shapes { Shape, pieces_of }
import ./spelling { is_joiner, is_mark }
import ./word_lists

pub data Span { start: Int, end: Int }

pub fn Span.size(self) -> Int { @end - @start }

fn Span.has(self, at: Int) -> Bool { @start <= at < @end }

spec fn covers(spans: [Span], at: Int) -> Bool {
  any span in spans { span.start <= at < span.end }
}

// Three or more underscores that touch no letter or digit.
spec fn is_name_slot(chars: [Char], span: Span) -> Bool {
  0 <= span.start
    and span.start + 3 <= span.end <= chars.size
    and every at in span.start..span.end { chars[at] == '_' }
    and bounds_slot(chars.get(span.start - 1))
    and bounds_slot(chars.get(span.end))
}

spec fn bounds_slot(neighbor: Char?) -> Bool {
  char = neighbor else return true
  char != '_' and unicode.is_punctuation_or_symbol(char)
}

// The character is one that's read aloud, or that stands for a name.
pub spec fn is_spoken(chars: [Char], at: Int) -> Bool {
  not is_mark(chars[at])
    or any span: Span { span.start <= at < span.end and is_name_slot(chars, span) }
}

spec fn covers_all_spoken(spans: [Span], chars: [Char]) -> Bool {
  every at in 0..chars.size { covers(spans, at) or not is_spoken(chars, at) }
}

table Role  | is_spoken: Bool | cuts: Bool {
  letter    | true            | false  // or a digit, or an accent
  symbol    | true            | false  // such as "&" or an emoji
  name_slot | true            | false  // one of its underscores
  separator | false           | true   // a dash, an ellipsis, a comma or a slash
  hyphen    | false           | true
  mark      | false           | false  // any other
}

pub type Field {
  pub readonly chars: List<Char>,
  roles: List<Role>,
  touches_letter: List<Bool>,
  // The words that the field has if none is listed, without their outer marks. A listed word may
  // take in several stems, but never part of one.
  stems: List<Span>,
}
  claim covers_all_spoken(@stems, @chars)

pub fn Field.new(take chars: List<Char>) -> Field {
  claim result.chars == chars

  roles = roles_of(chars)
  stems = stems_of(chars, roles)
  touches_letter = touching_letters(roles)
  Field { chars, roles, touches_letter, stems }
}

pub fn Field.text(self, span: Span) -> Text { Text.from_chars(@chars[span.start..span.end]) }

fn roles_of(chars: [Char]) -> List<Role> {
  claim result.size == chars.size
  claim every at, role in result { role.is_spoken or not is_spoken(chars, at) }

  var roles = List.filled_by(chars.size, at => role_of(chars, at))
  slots = name_slots(chars)
  for done, slot in slots {
    invariant every at, role in roles {
      role.is_spoken or (is_mark(chars[at]) and not covers(slots[..done], at))
    }

    roles[slot.start..slot.end].fill(:name_slot)
  }

  roles
}

fn name_slots(chars: [Char]) -> List<Span> {
  claim every span: Span { result.has(span) == is_name_slot(chars, span) }

  var found = List<Span>(), start = 0
  for end in 0..chars.size + 1 {
    invariant 0 <= start <= end and chars.get(start - 1) != '_'
    invariant every at in start..end { chars.get(at) == '_' }
    invariant every span: Span {
      found.has(span) == (is_name_slot(chars, span) and span.end < end)
    }

    if chars.get(end) == '_' { continue }
    if end - start >= 3 and not is_letter(chars, start - 1) and not is_letter(chars, end) {
      found.push(Span { start, end })
    }

    start = end + 1
  }

  found
}

fn is_letter(chars: [Char], at: Int) -> Bool {
  chars.get(at) is some(char) and not unicode.is_punctuation_or_symbol(char)
}

fn role_of(chars: [Char], at: Int) -> Role {
  char = chars[at]
  if char is 'a'..='z' | 'A'..='Z' { return :letter }  // for speed
  if not is_mark(char) {
    return if is_letter(chars, at) { :letter } else { :symbol }
  }

  match char {
    '.' | '-' if is_repeat(chars, at) or is_repeat(chars, at + 1) => :separator
    '-' => :hyphen
    ',' | '/' if is_inside_number(chars, at) => :mark
    ',' | '/' | '…' => :separator
    else => if unicode.category(char) == :dash_punctuation { :separator } else { :mark }
  }
}

fn is_repeat(chars: [Char], at: Int) -> Bool { 0 < at < chars.size and chars[at - 1] == chars[at] }

fn is_inside_number(chars: [Char], at: Int) -> Bool {
  0 < at < chars.size - 1 and chars[at - 1].is_digit() and chars[at + 1].is_digit()
}

// Says of each character whether it's a letter, or one of a run of marks beside a letter.
fn touching_letters(roles: [Role]) -> List<Bool> {
  var touches = List<Bool>()
  for run in roles.chunks_by(role => role) {
    (before, after) = (roles.get(touches.size - 1), roles.get(touches.size + run.size))
    touches.grow_by(
      run.size,
      run[0] == :letter or (run[0] == :mark and (before == :letter or after == :letter)),
    )
  }

  touches
}

fn stems_of(chars: [Char], roles: [Role]) -> List<Span> {
  claim every at, role in roles { covers(result, at) or not role.is_spoken }

  var stems = List<Span>()
  var last_letter: Int? = none  // since the last cut
  for at, role in roles {
    if role.cuts { last_letter = none }
    if not role.is_spoken { continue }

    // To cut "friend(s)" or "1,000" at its marks would be to count pieces that aren't words.
    var start = reach(chars, roles, at)
    if role == :letter {
      if last_letter is some(letter) { start = min(start, letter) }
      last_letter = at
    }

    add_merging(edit stems, Span { start, end: at + 1 })
  }

  stems
}

// The span absorbs those at the end of the list that it overlaps.
fn add_merging(edit spans: List<Span>, span: Span) {
  proved require every each in spans { each.end <= span.end }
  claim every each in spans { each.end <= span.end }
  claim every at: Int {
    if covers(old spans, at) or span.start <= at < span.end { covers(spans, at) }
  }

  var start = span.start
  while spans.last() is some(last) and last.end > start {
    start = min(start, last.start)
    _ = spans.pop()
  }

  spans.push(Span { start, end: span.end })
}

// Returns how far back this spoken character is bound to what's just before it.
fn reach(chars: [Char], roles: [Role], at: Int) -> Int {
  follows_apostrophe = roles[at] == :letter and chars.get(at - 1) == '\''
  if follows_apostrophe and chars[at] is 's' | 'S' and not is_letter(chars, at + 1) {
    return owner_of(chars, roles, at - 1) else at
  }

  gap = run_start(roles, at, role => role == :mark)
  if gap == 0 or roles[gap - 1].cuts { return at }

  is_bound = match (roles[gap - 1], roles[at]) {
    (:name_slot, _) => follows_apostrophe or (gap == at and clings_to_slot(chars[at]))
    (_, :name_slot) => gap == at and clings_to_slot(chars[at - 1])
    else => chars[gap..at].all(mark => is_joiner(mark))
  }

  if is_bound { gap - 1 } else { at }
}

// Returns a place in the word that an 's belongs to, which may be just marks, as in "***'s".
// Returns none if the s is quoted or begins a quotation.
fn owner_of(chars: [Char], roles: [Role], apostrophe: Int) -> Int? {
  is_quoted = chars.get(apostrophe + 2) == '\''
  cut = if is_quoted { apostrophe } else { run_start(roles, apostrophe, role => role.cuts) }
  gap = run_start(roles, cut, role => role == :mark)
  if gap > 0 and roles[gap - 1].is_spoken { return gap - 1 }

  chars[gap..apostrophe].find_where(mark => can_begin_word(mark)).map(at => gap + at)
}

// A semicolon can't, since the word's blank entry might be a comment.
fn can_begin_word(mark: Char) -> Bool {
  mark is not ('"' | '\'' | ';')
    and unicode.category(mark) is not (:open_punctuation | :initial_punctuation)
}

// A name slot stands apart from a symbol such as "&", but an emoji is part of any word that it
// touches.
fn clings_to_slot(char: Char) -> Bool {
  char == '_' or unicode.category(char) is :other_symbol | :modifier_symbol
}

// Returns where the run of such items that ends at `end` begins.
fn run_start<T>(items: [T], end: Int, is_in_run: fn(T) -> Bool) -> Int {
  if items[..end].find_last_where(item => not is_in_run(item)) is some(at) { at + 1 } else { 0 }
}

// Returns the places where a listed word of one of these shapes could stand.
pub fn Field.places(self, listed_shapes: [Shape]) -> List<Span> {
  pieces = pieces_of(Text.from_chars(@chars))
  var found = List<Span>()
  for at, first in pieces {
    for shape in listed_shapes {
      last = pieces.get(at + shape.pieces - 1) else continue
      if shape.marked_ends != (first.is_mark, last.is_mark) { continue }

      span = Span { start: first.start, end: last.end }
      if @can_be_word(span, shape) { found.push(span) }
    }
  }

  found
}

fn Field.can_be_word(self, span: Span, shape: Shape) -> Bool {
  (first, end) = @stem_range(span)
  if first == end { return shape.is_all_marks and @stands_free(span) }
  if @stems[first].start < span.start or span.end < @stems[end - 1].end { return false }
  if @breaks_into_run(span) and not @has_other_mark(span) { return false }

  // A separator that ends one word isn't the next one's mark, though CMU lists "/slash".
  if @stems.get(first - 1)?.end == span.start and @roles[span.start] == :separator { return false }

  // A hyphenated word is listed whole, or else read a part at a time without its hyphens.
  is_part = @is_hyphenated(first) or @is_hyphenated(end)
  not is_part or (end - first == 1 and not @chars[span.start..span.end].has('-'))
}

// Whether these marks are clear of any letter, and aren't just a piece of an ellipsis or a dash.
fn Field.stands_free(self, span: Span) -> Bool {
  if @touches_letter.get(span.start - 1) == true or @touches_letter.get(span.end) == true {
    return false
  }

  @has_other_mark(span)
    or not [span.start, span.end].any(at => is_repeat(@chars, at) and @roles[at].cuts)
}

// Returns the first stem that the span overlaps, and the first after those.
fn Field.stem_range(self, span: Span) -> (Int, Int) {
  (
    @stems.partition_point(stem => stem.end <= span.start),
    @stems.partition_point(stem => stem.start < span.end),
  )
}

pub fn Field.stem_count(self, span: Span) -> Int {
  (first, end) = @stem_range(span)
  end - first
}

// Whether the span has a mark that isn't a joiner.
pub fn Field.has_other_mark(self, span: Span) -> Bool {
  @chars[span.start..span.end].any(char => is_mark(char) and not is_joiner(char))
}

// Whether the span takes a lone hyphen that a dash needs, or a lone full stop from an ellipsis.
// Dots pair off from the left, so the word after them may have one that's left over.
fn Field.breaks_into_run(self, span: Span) -> Bool {
  (first, last) = (@chars[span.start], @chars[span.end - 1])
  if first is '.' | '-' and not is_repeat(@chars, span.start + 1) {
    before = span.start - run_start(@chars, span.start, char => char == first)
    if before == 1 or (first == '.' and before % 2 == 1) { return true }
  }

  if is_repeat(@chars, span.end - 1) or not is_repeat(@chars, span.end) { return false }
  last == '.' or (last == '-' and not is_repeat(@chars, span.end + 1))
}

// Whether a hyphen joins this stem to the one before it.
fn Field.is_hyphenated(self, stem: Int) -> Bool {
  if stem == 0 or stem == @stems.size { return false }
  (start, end) = (@stems[stem - 1].end, @stems[stem].start)
  @roles[start..end].has(:hyphen)
    and not @roles[start..end].has(:separator)
    and @chars[start..end].all(char => is_joiner(char))
}

// Returns the field's words in order. They're the listed spans, apart from any that overlaps one
// that's ahead of it in the list, and the stems that those leave.
pub fn Field.words(self, listed: [Span]) -> List<Span> {
  claim covers_all_spoken(result, @chars)

  var found = List<Span>(), is_taken = List.filled(@chars.size, false)
  for span in listed {
    if not is_taken[span.start..span.end].has(true) {
      is_taken[span.start..span.end].fill(true)
      found.push(span)
    }
  }

  for done, stem in @stems {
    invariant every at in 0..is_taken.size {
      if is_taken[at] { covers(found, at) }
    }

    invariant every at: Int {
      if covers(@stems[..done], at) { covers(found, at) }
    }

    if is_taken[stem.start..stem.end].has(false) {
      word = @with_brackets(stem)
      found.push(if is_taken[word.start..word.end].has(true) { stem } else { word })
    }
  }

  found.sort_by(span => span.start)
  found
}

const brackets: [(Char, Char); 3] = [('(', ')'), ('[', ']'), ('{', '}')]

// Widens an unknown word to take in the outer brackets whose partners are inside it.
fn Field.with_brackets(self, stem: Span) -> Span {
  claim result.start <= stem.start and stem.end <= result.end

  start = run_start(@roles, stem.start, role => role == :mark)
  var end = stem.end
  while @roles.get(end) == :mark { end += 1 }

  var word = stem
  for (opener, closer) in brackets {
    var unclosed = List<Int>()
    for at in start..end {
      if @chars[at] == opener { unclosed.push(at) }
      if @chars[at] != closer { continue }
      partner = unclosed.pop() else continue
      if stem.has(at) { word.start = min(word.start, partner) }
      if stem.has(partner) { word.end = max(word.end, at + 1) }
    }
  }

  // A blank entry for "take(2)" could never be filled in, since it would be a variant of "take".
  if word_lists.has_variant(@text(word)) { word.end = stem.end }
  word
}
