// Step 3: the stretches of a field that would be a word if they were listed.
part of fields

// Returns the spans where a listed word of one of these shapes could stand.
pub fn Field.possible_words(self, listed_shapes: [Shape]) -> List<Span> {
  pieces = pieces_of(Text.from_chars(@chars))
  var found = List<Span>()
  for at, first in pieces {
    for shape in listed_shapes {
      last = pieces.get(at + shape.pieces - 1) else continue
      if shape.marked_ends != (first.is_mark, last.is_mark) { continue }

      span = Span { start: first.start, end: last.end }
      if @can_be_word(span, shape) { found.push(span) }
    }
  }

  found
}

fn Field.can_be_word(self, span: Span, shape: Shape) -> Bool {
  (first, end) = @stem_range(span)
  if first == end { return shape.is_all_marks and @stands_free(span) }
  if @stems[first].start < span.start or span.end < @stems[end - 1].end { return false }
  if @breaks_into_run(span) and not @has_other_mark(span) { return false }

  // A separator that ends one word isn't the next one's mark, though CMU lists "/slash".
  if @stems.get(first - 1)?.end == span.start and @roles[span.start] == :separator { return false }

  // A hyphenated word is listed whole, or else read a part at a time without its hyphens.
  is_part = @is_hyphenated(first) or @is_hyphenated(end)
  not is_part or (end - first == 1 and not @chars[span.start..span.end].has('-'))
}

// Whether these marks are clear of any letter, and aren't just a piece of an ellipsis or a dash.
fn Field.stands_free(self, span: Span) -> Bool {
  if @touches_letter.get(span.start - 1) == true or @touches_letter.get(span.end) == true {
    return false
  }

  @has_other_mark(span)
    or not [span.start, span.end].any(at => is_repeat(@chars, at) and @roles[at].cuts)
}

// Whether the span takes a lone hyphen that a dash needs, or a lone full stop from an ellipsis.
// Dots pair off from the left, so the word after them may have one that's left over.
fn Field.breaks_into_run(self, span: Span) -> Bool {
  (first, last) = (@chars[span.start], @chars[span.end - 1])
  if first is '.' | '-' and not is_repeat(@chars, span.start + 1) {
    before = span.start - run_start(@chars, span.start, char => char == first)
    if before == 1 or (first == '.' and before % 2 == 1) { return true }
  }

  if is_repeat(@chars, span.end - 1) or not is_repeat(@chars, span.end) { return false }
  last == '.' or (last == '-' and not is_repeat(@chars, span.end + 1))
}

// Whether a hyphen joins this stem to the one before it.
fn Field.is_hyphenated(self, stem: Int) -> Bool {
  if stem == 0 or stem == @stems.size { return false }
  (start, end) = (@stems[stem - 1].end, @stems[stem].start)
  @roles[start..end].has(:hyphen)
    and not @roles[start..end].has(:separator)
    and @chars[start..end].all(char => is_joiner(char))
}
