// What word lists and verse files have in common: their encoding, comments and errors.
import unicode

pub data Line { number: Int, text: Text }
pub data BadLine { number: Int, message: Text }

// Returns the lines that aren't blank or comments, without the space around them.
pub fn lines(contents: [u8]) -> List<Line> {
  var found = List<Line>(), number = 0
  for bytes in contents.split('\n') {
    number += 1
    text = unicode.trim_where(decode(bytes), char => is_invisible(char))

    // Words are printed back, so they mustn't be able to drive the terminal. And in a comment, a
    // bare CR would hide the lines after it.
    if text.chars.any(char => char != '\t' and char.is_unsafe_to_print()) {
      fail BadLine { number, message: "the line has a control character. Save it as plain UTF-8" }
    }

    if not text.is_empty() and not is_comment(text) { found.push(Line { number, text }) }
  }

  found
}

pub fn is_comment(text: Str) -> Bool { text.starts_with(";;;") }

// This includes a byte-order mark, which can begin any line once files have been joined.
fn is_invisible(char: Char) -> Bool { char.is_space() or unicode.is_default_ignorable(char) }

// Older releases of the CMU dictionary are in Latin-1.
fn decode(bytes: [u8]) -> Text {
  if bytes.utf8() is some(text) { text } else { Text.from_latin1(bytes) }
}

expect lines("\u{feff}a\r\n\n ;;; note\n\tb c ")
  == [Line { number: 1, text: "a" }, Line { number: 4, text: "b c" }]

expect lines([0xe9]) == [Line { number: 1, text: "é" }]
expect lines("a\n\u{1b}[2J") fails BadLine { number: 2, .. }
expect lines("a\n\u{feff}@ 1 X")[1].text == "@ 1 X"
