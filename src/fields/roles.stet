// Step 1: what each character of a field does, given its neighbors.
part of fields

// The roles that aren't spoken are the three jobs that a mark can have.
table Role   | is_spoken: Bool | cuts: Bool {
  letter     | true            | false  // or a digit, or an accent
  symbol     | true            | false  // such as "&" or an emoji
  name_slot  | true            | false  // an underscore of the "____" that stands for a name
  separator  | false           | true   // a dash, an ellipsis, a comma or a slash
  hyphen     | false           | true   // a lone one, since "--" is a dash
  decoration | false           | false  // such as "!", a bracket, or the comma of "1,000"
}

fn roles_of(chars: [Char]) -> List<Role> {
  claim result.size == chars.size
  claim every at, role in result { role.is_spoken or not is_spoken(chars, at) }

  var roles = List.filled_by(chars.size, at => role_of(chars, at))
  slots = name_slots(chars)
  for done, slot in slots {
    invariant every at, role in roles {
      role.is_spoken or (is_mark(chars[at]) and not covers(slots[..done], at))
    }

    roles[slot.start..slot.end].fill(:name_slot)
  }

  roles
}

fn role_of(chars: [Char], at: Int) -> Role {
  char = chars[at]
  if char is 'a'..='z' | 'A'..='Z' { return :letter }  // for speed
  if not is_mark(char) {
    return if is_letter(chars, at) { :letter } else { :symbol }
  }

  match char {
    '.' | '-' if is_repeat(chars, at) or is_repeat(chars, at + 1) => :separator
    '-' => :hyphen
    ',' | '/' if is_inside_number(chars, at) => :decoration
    ',' | '/' | '…' => :separator
    else => if unicode.category(char) == :dash_punctuation { :separator } else { :decoration }
  }
}

fn name_slots(chars: [Char]) -> List<Span> {
  claim every span: Span { result.has(span) == is_name_slot(chars, span) }

  var found = List<Span>(), start = 0
  for end in 0..chars.size + 1 {
    invariant 0 <= start <= end and chars.get(start - 1) != '_'
    invariant every at in start..end { chars.get(at) == '_' }
    invariant every span: Span {
      found.has(span) == (is_name_slot(chars, span) and span.end < end)
    }

    if chars.get(end) == '_' { continue }
    if end - start >= 3 and not is_letter(chars, start - 1) and not is_letter(chars, end) {
      found.push(Span { start, end })
    }

    start = end + 1
  }

  found
}

fn is_letter(chars: [Char], at: Int) -> Bool {
  chars.get(at) is some(char) and not unicode.is_punctuation_or_symbol(char)
}

// Whether this character is the same as the one before it.
fn is_repeat(chars: [Char], at: Int) -> Bool { 0 < at < chars.size and chars[at - 1] == chars[at] }

fn is_inside_number(chars: [Char], at: Int) -> Bool {
  0 < at < chars.size - 1 and chars[at - 1].is_digit() and chars[at + 1].is_digit()
}

// Says of each character whether it's a letter, or one of a run of decorations beside a letter.
fn touching_letters(roles: [Role]) -> List<Bool> {
  var touches = List<Bool>()
  for run in roles.chunks_by(role => role) {
    (before, after) = (roles.get(touches.size - 1), roles.get(touches.size + run.size))
    touches.grow_by(
      run.size,
      run[0] == :letter or (run[0] == :decoration and (before == :letter or after == :letter)),
    )
  }

  touches
}
