test "each header begins a verse, and blank lines don't end one" {
  verses = parse(";;; spring\n@ 01 AA  For  Mum\none\n\ntwo\n@1 X\nthree")
  expect verses.map(verse => (verse.header_number, verse.title)) == [(2, "For Mum"), (6, "")]
  expect verses.map(verse => verse.lines.map(line => line.number)) == [[3, 5], [7]]
  expect parse("\n;;; nothing yet\n").is_empty()
}

test "beat patterns take turns" {
  beats = parse("@ 01/1 X\na\nb\nc\nd")[0].lines.flat_map(line => line.pattern.forms)
  expect beats == [[:weak, :strong], [:strong], [:weak, :strong], [:strong]]
}

test "a rhyme scheme starts afresh in each stanza" {
  groups = parse("@ 1 aA\na\nb\nc\nd")[0].lines.map(line => line.group)
  expect groups[0] == groups[1] and groups[2] == groups[3] and groups[1] != groups[2]
}

test "X and - mark lines that needn't rhyme" {
  expect parse("@ 1 Xx-\na\nb\nc")[0].lines.all(line => line.group is none)
}

test "a bad header is refused by its line number" {
  header = each("@", "@ 01", "@ 02 AA", "@ 01/ AA", "@ AA 01", "@ 01 AA1", "@ 01 ÉÉ", "01 AA")
  expect parse("\n{header}\na\nb\nc\nd\ne\nf") fails BadLine { number: 2, .. }
}

test "bad brackets are refused by the header's line number" {
  pattern = each("(01/10)", "1(0|/1)", "1/1(0", "1/(0)(1)", "1|0", "1()")
  expect parse("\n@ {pattern} X\na\nb") fails BadLine { number: 2, .. }
}

test "the limit on forms is for each pattern, and not for the header" {
  pattern = "1" + "(0)".repeat(9)
  expect parse("@ {pattern}/{pattern} X\na\nb")[0].lines.all(line => line.pattern.forms.size == 512)
}

test "a verse that has lost a line is refused" {
  expect parse("@ 1 ABAB\na\nb\nc") fails BadLine {
    number: 1,
    message: "the rhyme scheme is for 4 lines at a time, but the verse has 3",
  }

  expect parse("@ 1/0 X\na\nb\nc") fails BadLine { number: 1, .. }
  expect parse("@ 1 X\na\n@ 1 X") fails BadLine { number: 3, message: "the verse has no lines" }
}

test "a short scheme is accepted just when it pairs two lines, or is all X and -" {
  marks = List.filled_by(each(1..=4), _ => each("A", "a", "B", "X", "x", "-"))
  card = "@ 1 {marks.join("")}{"\nline".repeat(12)}"
  a_lines = marks.count(mark => mark is "A" | "a")
  b_lines = marks.count(mark => mark == "B")
  if a_lines >= 2 or b_lines >= 2 or a_lines + b_lines == 0 {
    expect parse(card).size == 1
  } else {
    expect parse(card) fails BadLine { number: 1, .. }
  }
}

test "a header's second field is always its scheme" {
  expect parse("@ 01 Nana\na\nb\nc\nd")[0].title == ""
  expect parse("@ 01 X A X A\na\nb\nc\nd")[0].title == "A X A"
}
