import unicode

// Returns the form in which a word is looked up and listed. It ignores case, how an accent was
// typed, and the curly apostrophes and invisible characters that a word processor puts in.
pub fn key(word: Str) -> Text { unicode.name_key(plain(word)) }

// Returns the text as it would be typed on a plain keyboard.
pub fn plain(text: Str) -> Text {
  var result = ""
  for char in text.chars {
    match char {
      '‘' | '’' | '‛' | 'ʼ' | '′' | '´' | '`' | '＇' => result.push('\'')
      '\u{2010}' | '\u{2011}' => result.push('-')
      else => if not unicode.is_default_ignorable(char) { result.push_char(char) }
    }
  }

  result
}

expect key("You’re") == key("YOU'RE")
expect key("CAFE\u{301}") == key("café")
expect key("birth\u{ad}day") == "birthday"
expect key("we'll") != key("well")

// A mark is punctuation that isn't read aloud. To drop a symbol such as "&" as if it were one would
// be to guess that it has no syllables.
pub fn is_mark(char: Char) -> Bool {
  match char {
    'a'..='z' | 'A'..='Z' => false  // for speed
    '&' | '%' | '#' | '@' | '§' => false
    '＆' | '％' | '＃' | '＠' | '﹠' | '﹪' | '﹟' | '﹫' => false
    else => unicode.category(char).label.starts_with("P")
  }
}

// The marks that are often part of a word, as in "'tis", "a.m." and "mother-in-law".
pub const joiners = ascii_set("'.-")

pub fn is_joiner(char: Char) -> Bool { u8.of(Int(char)) is some(byte) and joiners.has(byte) }
