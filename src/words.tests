import ./pronunciations
import ./samples

// Lists these words. Each is said AH1 by the dictionary, and OW1 by the house.
fn listing(dictionary: Str = "", house: Str = "") -> Lexicon {
  samples.lexicon_of(
    dictionary.words().map(word => "{word}  AH1").join("\n"),
    house.words().map(word => "{word}  OW1").join("\n"),
  )
}

// Lists even the spellings that a word list can't hold, such as ";;;" and "a(2)".
fn listing_any(house: Str) -> Lexicon {
  var merged = Lexicon.new()
  for word in house.words() { merged.add(word, pronunciations.parse(["OW1"]), :house) }
  merged
}

// Returns the line's words, with a question mark before each that's unknown. The house lists the
// words in `house`.
fn split(line: Str, house: Str = "") -> Text {
  look_up(line, listing("love you you're 'tis lovin' in in. a.m. x-ray café", house))
    .map(word => "{if word.entry.is_unknown() { "?" } else { "" }}{word.text}")
    .join(" ")
}

const separators: List<Text> = ["—", "–", "--", "---", "…", "...", ",", "/"]
const other_marks: List<Text> = ["!", "?", ":", "*", "(", ")", "]", "“", "”", "\"", "'", "."]

// Returns every run of up to `most` of these marks.
fn runs_of(marks: [Text], most: Int) -> List<Text> {
  if most == 0 { return [""] }
  runs_of(marks, most - 1).flat_map(run => marks.map(mark => run + mark)) + [""]
}

// --- Where a line is cut ---

test "punctuation separates words" {
  expect split("“Love,” (you)!") == "Love you"
  expect split("love{each("—", "--", "...", "…", ",", "/", " - ", "\u{a0}", "\t")}you")
    == "love you"
  expect split("* * * ... '").is_empty()
}

// A piece of a word may well be listed, as every letter is, and would then be counted.
test "only a space, a dash, an ellipsis, a comma or a slash cuts a run of letters in two" {
  merged = listing()
  for code in 0..0x2_0000 {
    mark = Char.of(u32(code)) else continue
    if not mark.is_space() and not unicode.is_punctuation_or_symbol(mark) { continue }
    is_break = mark.is_space() or unicode.category(mark).label == "Pd" or mark is '…' | ',' | '/'
    expect look_up("a{mark}b", merged).size == if is_break { 2 } else { 1 }
    expect look_up("a{mark}{mark}b", merged).size == if is_break or mark == '.' { 2 } else { 1 }
  }
}

test "marks between two letters cut them apart just if a separator or a hyphen is among them" {
  merged = listing()
  for run in runs_of(other_marks + ["___", "&", "❤", "—", "…", ",", "/", "-"], 3) {
    found = look_up("a{run}b", merged).map(word => word.text)
    is_cut = ["—", "…", "..", ",", "/", "-"].any(mark => run.contains(mark))
    expect if is_cut { found.size > 1 } else { found == ["a{run}b"] }
  }
}

// --- Apostrophes, full stops and hyphens ---

test "an apostrophe is kept if the word is listed with it" {
  expect split("’Tis lovin’, you’re") == "'Tis lovin' you're"
  expect split("‘love’ 'you.' ''tis'") == "love you 'tis"
}

test "a full stop is kept only if the word needs it" { expect split("in. a.m.,") == "in a.m." }

test "a word that the house lists with several full stops can still be said as the plain one" {
  [word] = look_up("cat...", samples.merged("cat...  K AA1 T")) else panic("expected one word")
  expect word.entry.pronunciations().map(each => each.text()) == ["K AA1 T", "K AE1 T"]
}

test "a dictionary's spelling doesn't take a mark that's just punctuation from a house word" {
  merged = listing("/slash 'em.", house: "slash em.")
  expect look_up("hack/slash 'em.", merged).map(word => word.text) == ["hack", "slash", "em."]
}

test "a dictionary's spelling with a loose end gives way to each kind of shorter one" {
  (longer, shorter) = each(("'in.'.", "in"), ("'n'.", "'n'"), ("'em.", "em."), ("-ish.", "-ish"))
  expect look_up(longer, listing(longer, house: shorter)).map(word => word.text) == [shorter]
}

test "a hyphenated word that isn't listed is read as its parts" {
  expect split("x-ray love-you you-zorp-'tis") == "x-ray love you you ?zorp 'tis"
}

test "a part of a hyphenated word keeps its listed marks, but parts aren't put together" {
  expect split("Yahoo!-love love-x-ray love-you", house: "Yahoo! love-")
    == "Yahoo! love love ?x ?ray love you"
}

// --- Numbers and symbols ---

test "numbers and symbols are words" {
  expect split("40th, 1,000 & $5 #1 ❤\u{fe0f} 3:30") == "?40th ?1,000 ?& ?$5 ?#1 ?❤ ?3:30"
}

test "a symbol is a word in every width, and is unknown until it's listed as it was typed" {
  for code in 0x80..0x2_0000 {
    char = Char.of(u32(code)) else continue
    if unicode.nfkc("{char}") is not ("&" | "%" | "#" | "@") { continue }
    expect split("love {char}, you", house: "& % # @") == "love ?{char} you"
    expect split("love {char}, you", house: "{char}") == "love {char} you"
  }
}

test "a listed number isn't found inside a longer one" {
  expect split("1,000,000 1/2/27 1/2—1,000", house: "1,000 1/2") == "?1,000,000 ?1/2/27 1/2 1,000"
}

// --- Name slots ---

test "three or more underscores are a word, whatever marks are around them" {
  slot = "_".repeat(each(3, 4, 40))
  for before in other_marks + separators + ["", "-"] {
    for after in other_marks + separators + ["", "-"] {
      expect split("love {before}{slot}{after} you") == "love ?{slot} you"
    }
  }

  for mark in separators + ["-"] {
    expect split("love{mark}{slot}{mark}{slot}{mark}you") == "love ?{slot} ?{slot} you"
  }

  expect split("love:{slot} {slot}&{slot} {slot}❤") == "love ?{slot} ?{slot} ?& ?{slot} ?{slot}❤"
}

test "underscores are punctuation if they're few, or touch a letter or a digit" {
  expect split("_ __ __love__ ___you___ 5____ _*_*_ ***") == "love you ?5"
}

// --- Endings such as 's ---

test "a word isn't guessed from one like it" {
  expect split("loves love's cafe CAFÉ") == "?loves ?love's ?cafe CAFÉ"
}

test "the s of 's is never cut off and counted" {
  owner = each("love", "w/", "Jr.,", "B-", "M——", "100%", "❤", "____", "???", "***", "x-ray")
  ending = each("'s", "’S")
  for marks in runs_of(other_marks, 2) {
    found = split("“{owner}{marks}{ending}”", house: "s w/ ____ ???").lower_ascii()

    // After a separator, a quotation or a bracket may open with a word of its own.
    opens_anew = ["/", ",", "-", "—", ".."].any(mark => {
      opened = unicode.split_suffix_where(owner + marks, char => char is '(' | '“' | '"' | '\'')
      not opened.1.is_empty() and opened.0.ends_with(mark)
    })

    last = found.words().last() else ""
    expect opens_anew or (last.starts_with("?") and last.ends_with("'s"))
  }
}

test "an ending stays on a name slot or a symbol, and the whole can be listed" {
  expect split("____'ll *____*'d ❤!'s “***'s”") == "?____'ll ?____*'d ?❤!'s ?***'s"
  expect split("(____'s) love!'s,", house: "____'s love!'s") == "____'s love!'s"
}

test "an s that's quoted, or begins a quotation, is a word of its own" {
  expect split("'s “'S ('s') love—'s' love,“'s", house: "s") == "s S s love s love s"
}

// --- The brackets of unknown words ---

test "an unknown word keeps just the outer brackets whose partners are inside it" {
  (open, close) = each(("(", ")"), ("[", "]"), ("\{", "}"), ("\{\{", "}}"), ("[*", "*]"))
  word = each("a{open}b{close}", "{open}a{close}b", "{open}a{close}{open}b{close}", "ab")
  for before in ["", "(", "[", "“(", "*", ")", open] {
    for after in ["", ")", "]", "!)", "*", "(", close, "-"] {
      expect split("{before}{word}{after}") == "?{word}"
    }
  }
}

test "an entry that lacks its word's bracket is still used" {
  expect split("a(b) love-a(b)—(c)d", house: "a(b c)d") == "a(b love a(b c)d"
}

// In a word list, "take(2)" is a second way to say "take".
test "an unknown word doesn't end in what would be read as a variant number" {
  expect split("love(2) love(2b)") == "?love(2 ?love(2b)"
}

// --- Words that are listed with marks ---

table Mark | text: Str {
  bare     | ""
  stop     | "."
  quote    | "’"
  hyphen   | "-"
  slash    | "/"
  bang     | "!"
  bracket  | ")"
}

table Setting | before: Str | after: Str {
  alone       | ""          | ""
  in_list     | "so "       | ", so"
  quoted      | "“"         | "”"
  sentence    | "("         | "?)"
}

test "a house entry comes first wherever a verse has its spelling" {
  word = "{each(Mark.all).text}a{each(Mark.all).text}b{each(Mark.all).text}"
  setting = each(Setting.all)
  merged = listing("a b ab {word}", house: word)
  found = look_up("{setting.before}{word}{setting.after}", merged).filter(each => each.text != "so")
  expect found.map(each => each.entry.pronunciations()[0].text()) == ["OW1"]
}

test "a house word keeps all the marks that it's listed with, at either end" {
  marks: List<Text> = ["!", "'", ".", "-", "/", "_"]
  for before in runs_of(marks, 2) {
    for after in runs_of(marks, 3) {
      word = "{before}love{after}"
      expect split("{word} “{word}?”", house: word) == "{word} {word}"
    }
  }
}

test "an entry that's all marks is found among marks that touch no letter or digit" {
  for word in runs_of(["?", ")", "'", ".", "-", "/", "_", "—"], 3) {
    if word.is_empty() { continue }
    expect split("{word} “{word}!”", house: word) == "{word} {word}"
    expect split("love{word} {word}5", house: word) == "love ?5"
    expect split("love!{word}", house: word) == if word == "___" { "love ___" } else { "love" }
  }
}

test "the longest listed spelling wins" {
  house = "love! love!! *love *love* !! !!! ?! x-ray ray!!!!"
  expect split("love!!! *love!! **love** ?!!! x-ray!!!!", house) == "love!! love!! *love* !!! x-ray"
}

test "of two spellings as long, the one whose marks are less likely to be chance wins" {
  expect split("'em!", house: "'em em!") == "em!"
  expect look_up("-ish.", listing("-ish", house: "ish.")).map(word => word.text) == ["ish."]
  expect split("*love!", house: "love! *love") == "*love"
}

test "the example at the top of fields.stet is read as it says" {
  expect split("“Yahoo!—w/o,friend(s)”", house: "Yahoo Yahoo! w w/o") == "Yahoo! w/o ?friend(s)"
}

test "a listed word is never found in part of a name slot, an ellipsis or a dash" {
  expect split("_____ ... .. --- -- in... in....", house: "_ ____ . - in.") == "?_____ in in"
}

test "a listed word is found with or without spaces around the separator beside it" {
  house =
    "Yahoo! Wow!! ¡hola! *star* w/o w/ friend(s) (s)he and/or 'em' Dr. x-ray! 3:30pm ??? :-) ____"
  separator = separators[each(0..separators.size)]
  for left in "{house} love".words() {
    // An ellipsis of dots swallows a full stop.
    first = if left == "Dr." and separator == "..." { "?Dr" } else { left }
    for right in "{house} you".words() {
      expect split("{left} {separator} {right}", house) == "{left} {right}"
      expect split("“{left}{separator}{right}”", house) == "{first} {right}"
      expect split("love{separator}{left}{separator} {right}", house) == "love {first} {right}"
    }
  }
}

test "a listed word's own slash or hyphen may lead straight to the next word" {
  expect split("w/love w/o pre---love pre--love", house: "w/ w/o pre-")
    == "w/ love w/o pre- love ?pre love"
}

// --- What holds for any line ---

test "no letter or digit is dropped" (line: Text) {
  expect split(line).bytes.filter(byte => byte.is_letter() or byte.is_digit())
    == line.bytes.filter(byte => byte.is_letter() or byte.is_digit())
}

const scraps: List<Text> = [
  "a", "love", "s", "'s", "2", "(2)", "&", "❤", "____", "_", "-", ";;;", " ",
]
  + other_marks
  + separators

fn line_of(picks: [u8]) -> Text { picks.map(pick => scraps[pick % scraps.size]).join("") }

test "filling in a line's blank entries leaves no word unknown" (picks: List<u8>) {
  line = line_of(picks)
  blanks = look_up(line, listing()).map(word => spelling.key(word.text))
  expect not look_up(line, listing(house: blanks.join(" "))).any(word => word.entry.is_unknown())
}

test "the words are pieces of the line in order, and none overlap" (
  picks: List<u8>,
  listed: List<(u8, u8, u8)>,
) {
  merged =
    listing_any(listed.map(((a, b, c)) => "{line_of([a, b])} {line_of([a, b, c])}").join(" "))
  var rest = line_of(picks + listed.flat_map(((a, b, c)) => [a, b, c]))
  for word in look_up(copy rest, merged) {
    (skipped, after) = rest.cut_text(word.text)
    expect after is not none and skipped.chars.all(char => char == ' ' or is_mark(char))
    rest = after else ""
  }
}
