// Step 2: the words that a field has if none is listed, without their outer marks.
part of fields

fn stems_of(chars: [Char], roles: [Role]) -> List<Span> {
  claim every at, role in roles { covers(result, at) or not role.is_spoken }

  var stems = List<Span>()
  var last_letter: Int? = none  // since the last cut
  for at, role in roles {
    if role.cuts { last_letter = none }
    if not role.is_spoken { continue }

    // To cut "friend(s)" or "1,000" at its marks would be to count pieces that aren't words.
    var start = reach(chars, roles, at)
    if role == :letter {
      if last_letter is some(letter) { start = min(start, letter) }
      last_letter = at
    }

    add_merging(edit stems, Span { start, end: at + 1 })
  }

  stems
}

// The span absorbs those at the end of the list that it overlaps.
fn add_merging(edit spans: List<Span>, span: Span) {
  proved require every each in spans { each.end <= span.end }
  claim every each in spans { each.end <= span.end }
  claim every at: Int {
    if covers(old spans, at) or span.start <= at < span.end { covers(spans, at) }
  }

  var start = span.start
  while spans.last() is some(last) and last.end > start {
    start = min(start, last.start)
    _ = spans.pop()
  }

  spans.push(Span { start, end: span.end })
}

// Returns how far back this spoken character is bound to what's just before it, or else `at`.
fn reach(chars: [Char], roles: [Role], at: Int) -> Int {
  follows_apostrophe = roles[at] == :letter and chars.get(at - 1) == '\''
  if follows_apostrophe and chars[at] is 's' | 'S' and not is_letter(chars, at + 1) {
    return owner_of(chars, roles, at - 1) else at
  }

  gap = run_start(roles, at, role => role == :decoration)
  if gap == 0 or roles[gap - 1].cuts { return at }

  // "____'ll", "❤____" and "&'ll" are each one stem, but "love:____" and "love!❤" are two.
  is_bound = match (roles[gap - 1], roles[at]) {
    (:name_slot, _) => follows_apostrophe or (gap == at and clings_to_slot(chars[at]))
    (_, :name_slot) => gap == at and clings_to_slot(chars[at - 1])
    else => chars[gap..at].all(mark => is_joiner(mark))
  }

  if is_bound { gap - 1 } else { at }
}

// A name slot stands apart from a symbol such as "&", but an emoji is part of any word that it
// touches.
fn clings_to_slot(char: Char) -> Bool {
  char == '_' or unicode.category(char) is :other_symbol | :modifier_symbol
}

// Returns a position in the word that an 's belongs to. Cut off, it would be counted as the letter
// S. Returns none if nothing could own it, as in "('s".
fn owner_of(chars: [Char], roles: [Role], apostrophe: Int) -> Int? {
  end = end_of_owner(chars, roles, apostrophe)
  marks_start = run_start(roles, end, role => role == :decoration)

  // The owner is what's spoken before those marks, as in "[Name]'s".
  if marks_start > 0 and roles[marks_start - 1].is_spoken { return marks_start - 1 }

  // Or else it's the marks themselves, as in "***'s".
  chars[marks_start..apostrophe]
    .find_where(mark => can_begin_word(mark))
    .map(at => marks_start + at)
}

// An 's reaches back over a cut, as in "Jr.,'s", unless it's a quoted letter, as in "love—'s'".
fn end_of_owner(chars: [Char], roles: [Role], apostrophe: Int) -> Int {
  is_quoted = chars.get(apostrophe + 2) == '\''
  if is_quoted { apostrophe } else { run_start(roles, apostrophe, role => role.cuts) }
}

// A mark that opens a quotation or a bracket is outside the word. So is a semicolon, since the
// word's blank entry might be a comment.
fn can_begin_word(mark: Char) -> Bool {
  mark is not ('"' | '\'' | ';')
    and unicode.category(mark) is not (:open_punctuation | :initial_punctuation)
}
