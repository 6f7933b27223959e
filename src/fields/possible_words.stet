// Step 3: the stretches of a field that would be a word if they were listed.
part of fields

// Returns the spans where a listed word of one of these shapes could stand.
pub fn Field.possible_words(self, listed_shapes: [Shape]) -> List<Span> {
  pieces = pieces_of(Text.from_chars(@chars))
  var found = List<Span>()
  for at, first in pieces {
    for shape in listed_shapes {
      last = pieces.get(at + shape.pieces - 1) else continue
      if shape.marked_ends != (first.is_mark, last.is_mark) { continue }

      span = Span { start: first.start, end: last.end }
      if @can_be_word(span, shape) { found.push(span) }
    }
  }

  found
}

fn Field.can_be_word(self, span: Span, shape: Shape) -> Bool {
  stems = @stems_under(span)

  // Only an entry that's all marks, such as "???", has no stem.
  if stems.count() == 0 {
    return shape.is_all_marks and not @is_beside_letter(span) and not @is_part_of_separator(span)
  }

  not @splits_stem(span, stems)
    and not @takes_from_separator(span)
    and not @begins_with_separator_after_stem(span, stems)
    and not @regroups_hyphenated_word(span, stems)
}

// With "???" listed, it's found in "love,???". But in "love???" and "love!???" it's punctuation.
fn Field.is_beside_letter(self, span: Span) -> Bool {
  @touches_letter.get(span.start - 1) == true or @touches_letter.get(span.end) == true
}

// A listed "." isn't found in "...", nor "-" in "--". But "?." is found in "?...", since a word
// with more than joiners is unlikely to match by chance.
fn Field.is_part_of_separator(self, span: Span) -> Bool {
  [span.start, span.end].any(at => is_repeat(@chars, at) and @roles[at].cuts)
    and @has_only_joiners(span)
}

// A listed "friend" isn't found in "friend(s)", nor "1,000" in "1,000,000".
fn Field.splits_stem(self, span: Span, stems: StemRange) -> Bool {
  @stems[stems.first].start < span.start or span.end < @stems[stems.end - 1].end
}

// Whether the span has a lone hyphen or full stop at one end, which belongs to a dash or an
// ellipsis. Again, a word with more than joiners may take it.
fn Field.takes_from_separator(self, span: Span) -> Bool {
  (takes_from_run_before(@chars, span.start) or takes_from_run_after(@chars, span.end - 1))
    and @has_only_joiners(span)
}

fn takes_from_run_before(chars: [Char], first: Int) -> Bool {
  mark = chars[first]
  if mark is not ('-' | '.') or is_repeat(chars, first + 1) { return false }
  left_over = first - run_start(chars, first, char => char == mark)

  // A dash needs two hyphens, so "-ish" is found in "---ish" but not in "--ish".
  if mark == '-' { return left_over == 1 }

  // Dots pair off from the left, so ".com" is found in "...com" but not in "....com".
  left_over % 2 == 1
}

fn takes_from_run_after(chars: [Char], last: Int) -> Bool {
  begins_run = not is_repeat(chars, last) and is_repeat(chars, last + 1)
  begins_run and match chars[last] {
    '-' => not is_repeat(chars, last + 2)  // "pre-" is found in "pre---" but not in "pre--"
    '.' => true                            // "Dr." is never found in "Dr...."
    else => false
  }
}

// A separator that ends one word isn't the next one's mark. So "hack/slash" doesn't have the
// "/slash" that CMU lists.
fn Field.begins_with_separator_after_stem(self, span: Span, stems: StemRange) -> Bool {
  @stems.get(stems.first - 1)?.end == span.start and @roles[span.start] == :separator
}

// A hyphenated word is listed whole, or else read a part at a time without its hyphens. So neither
// "x-ray" nor "love-" is found in "love-x-ray".
fn Field.regroups_hyphenated_word(self, span: Span, stems: StemRange) -> Bool {
  is_part = @is_hyphenated(stems.first) or @is_hyphenated(stems.end)
  is_part and (stems.count() > 1 or @chars[span.start..span.end].has('-'))
}

// Whether a hyphen joins this stem to the one before it.
fn Field.is_hyphenated(self, stem: Int) -> Bool {
  if stem == 0 or stem == @stems.size { return false }
  (start, end) = (@stems[stem - 1].end, @stems[stem].start)
  @roles[start..end].has(:hyphen)
    and not @roles[start..end].has(:separator)
    and @chars[start..end].all(char => is_joiner(char))
}
