// These are the characters that some editor shows as the end of a line.
const line_breaks = ['\n', '\r', '\u{b}', '\u{c}', '\u{85}', '\u{2028}', '\u{2029}']

table SampleLine | text: Str | is_read: Bool {
  empty          | ""        | false
  comment        | ";;; a"   | false
  entry          | "a AH0"   | true
}

type BreakIndex = Int where 0 <= it < line_breaks.size

test "a file is refused, or else each line that its writer sees is read" (
  written: List<(SampleLine, BreakIndex)>,
) {
  found = lines(written.map(((line, end)) => "{line.text}{line_breaks[end]}").join("")) catch _ {
    expect written.any(((_, end)) => line_breaks[end] != '\n')
    return
  }

  expect found.size == written.count(((line, _)) => line.is_read)
}
