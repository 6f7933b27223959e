// A beat pattern, such as "(01|10)0101(0)". Taking one alternative from each pair of brackets gives
// one of its forms.
import ./rhythm { Beat }

const max_forms = 1000

pub type Form = List<Beat>

// Of two forms, the first has the earlier alternative at the leftmost brackets where they differ.
pub type Pattern { pub readonly forms: List<Form> }
  claim @forms.size > 0 and every form in @forms { form.size > 0 }

pub table PatternError | message: Str {
  not_beats            | "a beat pattern is made of 0 for weak and 1 for strong"
  unmatched            | "a beat pattern's brackets come in pairs, with no / or other brackets inside"
  no_digit             | "a beat pattern's brackets have to hold a 0 or a 1"
  stray_bar            | "a | in a beat pattern has to be inside brackets"
  empty_form           | "a beat pattern has a form with no beats"
  too_many             | "a beat pattern has too many forms: the limit is 1,000"
}

// A pair of brackets, or the beats outside them, which are a part with one alternative.
type Part { alternatives: List<List<Beat>> } where alternatives.size > 0

// The beats are one alternative from each part.
spec fn allows(parts: [Part], beats: [Beat]) -> Bool {
  last = parts.last() else return beats.size == 0
  any alternative in last.alternatives {
    start = beats.size - alternative.size
    start >= 0 and beats[start..] == alternative and allows(parts[..parts.size - 1], beats[..start])
  }
}

pub fn parse(written: Str) -> Pattern {
  // It has every form that its brackets allow, and no other.
  claim if succeeds {
    every form: Form { result.forms.has(form) == allows(parse_parts(written), form) }
  }

  if written.is_empty() { fail PatternError.not_beats }
  parts = parse_parts(written)

  var count = 1
  for part in parts {
    count *= part.alternatives.size
    if count > max_forms { fail PatternError.too_many }
  }

  forms = forms_of(parts)
  if forms.any(form => form.is_empty()) { fail PatternError.empty_form }
  Pattern { forms }
}

fn parse_parts(written: Str) -> List<Part> {
  pieces = written.split('(').list()
  var parts: List<Part> = [parse_fixed(pieces[0])]
  for piece in pieces[1..] {
    (inside, some(after)) = piece.cut(')') else fail PatternError.unmatched
    parts.push(parse_brackets(inside))
    parts.push(parse_fixed(after))
  }

  parts
}

fn parse_fixed(outside: Str) -> Part {
  if outside.has(')') { fail PatternError.unmatched }
  if outside.has('|') { fail PatternError.stray_bar }
  Part { alternatives: [parse_beats(outside)] }
}

fn parse_brackets(inside: Str) -> Part {
  var alternatives = inside.split('|').map(each => parse_beats(each))
  if alternatives.all(beats => beats.is_empty()) { fail PatternError.no_digit }

  // A lone alternative is optional.
  if alternatives.size == 1 { alternatives.insert(0, []) }
  Part { alternatives }
}

fn parse_beats(written: Str) -> List<Beat> {
  if written.chars.any(digit => digit is not '0' | '1') { fail PatternError.not_beats }
  written.bytes.map(digit => if digit == '1' { Beat.strong } else { Beat.weak })
}

fn forms_of(parts: [Part]) -> List<Form> {
  claim every form: Form { result.has(form) == allows(parts, form) }

  var forms: List<Form> = [[]]
  for at, part in parts {
    invariant every form: Form { forms.has(form) == allows(parts[..at], form) }

    forms = forms.flat_map(start => part.alternatives.map(beats => start + beats))
  }

  forms
}

// Each pair of brackets has at least two alternatives, and forms that are the same aren't merged.
pub fn Pattern.has_brackets(self) -> Bool { @forms.size > 1 }

pub fn Pattern.can_end_either_way(self) -> Bool {
  @forms.any(form => form.last() == :weak) and @forms.any(form => form.last() == :strong)
}

pub fn digits(form: Form) -> Text { form.map(beat => beat.digit).join("") }
