import unicode

// Returns the form in which a word is looked up and listed. It ignores case, how an accent was
// typed, and the curly apostrophes and invisible characters that a word processor puts in.
pub fn key(word: Str) -> Text { unicode.name_key(plain(word)) }

// Returns the text as it would be typed on a plain keyboard.
pub fn plain(text: Str) -> Text {
  var result = ""
  for char in text.chars {
    match char {
      '‘' | '’' | '‛' | 'ʼ' | '′' | '´' | '`' | '＇' => result.push('\'')
      '\u{2010}' | '\u{2011}' => result.push('-')
      else => if not unicode.is_default_ignorable(char) { result.push_char(char) }
    }
  }

  result
}

expect key("You’re") == key("YOU'RE")
expect key("CAFE\u{301}") == key("café")
expect key("birth\u{ad}day") == "birthday"
expect key("we'll") != key("well")
