fn forms(written: Str) -> List<Text> { parse(written).forms.map(form => digits(form)) }

test "a pattern without brackets has one form" { expect forms("0101") == ["0101"] }

test "forms are in the order of their alternatives, the leftmost brackets first" {
  expect forms("(01|10)1(00|0)") == ["01100", "0110", "10100", "1010"]
}

test "an alternative may be empty, and a lone one is optional" {
  expect forms("(|0|00)1") == ["1", "01", "001"]
  expect forms("1(0|)") == ["10", "1"]
  expect forms("1(0)") == ["1", "10"]
}

test "a bad pattern is refused, with the reason" {
  (written, reason) = each(
    ("", PatternError.not_beats),
    ("1(2)", PatternError.not_beats),
    ("1(0", PatternError.unmatched),
    ("1)0(", PatternError.unmatched),
    ("1(0))", PatternError.unmatched),
    ("1(0(1))", PatternError.unmatched),
    ("1()", PatternError.no_digit),
    ("1(||)", PatternError.no_digit),
    ("01|10", PatternError.stray_bar),
    ("1(0)|(1)", PatternError.stray_bar),
    ("(0)(1)", PatternError.empty_form),
    ("(01|)", PatternError.empty_form),
  )
  _ = parse(written) catch error {
    expect error == reason
    return
  }

  panic("it was accepted")
}

test "a pattern may have 1,000 forms and no more, counting any that are the same" {
  expect forms("(0|1|00|01|10)(0)".repeat(3)).size == 1000
  expect forms("(1{"|1".repeat(999)})").size == 1000
  expect parse("(1{"|1".repeat(1000)})") fails :too_many
  expect parse(each("1", "") + "(0)".repeat(each(10, 64, 70))) fails :too_many
}

// Rewrites the leftmost brackets as each of their alternatives. Returns none for a bad pattern.
fn rewritten(written: Str) -> List<Text>? {
  (before, some(rest)) = written.cut('(') else {
    if written.is_empty() or written.has(')') or written.has('|') { return none }
    return [written]
  }

  (inside, some(after)) = rest.cut(')') else return none
  if inside.has('(') or not (inside.has('0') or inside.has('1')) { return none }
  alternatives = if inside.has('|') { "{inside}" } else { "|{inside}" }
  var found = List<Text>()
  for alternative in alternatives.split('|') {
    found += try rewritten("{before}{alternative}{after}")
  }

  found
}

test "every short pattern has the forms that rewriting its text gives" {
  var texts: List<Text> = [""]
  for _ in 0..7 {
    texts = texts.flat_map(start => "01(|)".char_list().map(mark => "{start}{mark}"))
    for written in texts {
      match rewritten(written) {
        some(expected) => expect forms(written) == expected
        none => expect parse(written) fails _
      }
    }
  }
}
