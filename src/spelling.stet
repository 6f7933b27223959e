import unicode

// Returns the form in which a word is looked up and listed. It ignores case, how an accent was
// typed, and the curly apostrophes and invisible characters that a word processor puts in.
pub fn key(word: Str) -> Text { unicode.name_key(plain(word)) }

// Returns the text as it would be typed on a plain keyboard.
pub fn plain(text: Str) -> Text {
  var result = ""
  for char in text.chars {
    match char {
      '‘' | '’' | '‛' | 'ʼ' | '′' | '´' | '`' | '＇' => result.push('\'')
      '\u{2010}' | '\u{2011}' => result.push('-')
      else => if not unicode.is_default_ignorable(char) { result.push_char(char) }
    }
  }

  result
}

expect key("You’re") == key("YOU'RE")
expect key("CAFE\u{301}") == key("café")
expect key("birth\u{ad}day") == "birthday"
expect key("we'll") != key("well")

// Digits and symbols aren't marks, since they're read aloud. To drop one would be to guess that it
// has no syllables.
pub fn is_mark(char: Char) -> Bool {
  match char {
    '&' | '%' | '#' | '@' | '§' => false
    '＆' | '％' | '＃' | '＠' | '﹠' | '﹪' | '﹟' | '﹫' => false
    else => unicode.category(char).label.starts_with("P")
  }
}

// Each mark is a piece, and so is each run of other characters. So "w/o" has three, and "Yahoo!!"
// has too. A word has the same shape as its key, though it may not have the same length.
pub data Shape { pieces: Int, marked_ends: (Bool, Bool), is_all_marks: Bool }

pub fn shape(word: Str) -> Shape {
  var marks = 0, runs = 0, is_in_run = false, starts_with_mark = false
  for char in word.chars {
    if is_mark(char) {
      if runs == 0 { starts_with_mark = true }
      marks += 1
      is_in_run = false
    } else if not is_in_run {
      runs += 1
      is_in_run = true
    }
  }

  Shape {
    pieces: marks + runs,
    marked_ends: (starts_with_mark, not is_in_run),
    is_all_marks: runs == 0,
  }
}

expect shape("Yahoo!!") == Shape { pieces: 3, marked_ends: (false, true), is_all_marks: false }
expect shape("R&B") == Shape { pieces: 1, marked_ends: (false, false), is_all_marks: false }
expect shape(":-)") == Shape { pieces: 3, marked_ends: (true, true), is_all_marks: true }

test "a word has the same shape as its key" {
  for code in 0..0x2_0000 {
    char = Char.of(u32(code)) else continue
    word = plain("a{char}b")
    expect shape(key(word)) == shape(word)
  }
}
