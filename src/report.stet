// Writes what the check command prints.
import unicode
import ./patterns
import ./reviews { LineReview, Miss, SaidWord, Target }
import ./rhythm { Beat, Stumble }
import ./spelling
import ./verses { Verse }

pub type Report { body: Text, lines: Int, stumbles: Size, missed_rhymes: Size, unknown: Set<Text> }

pub fn Report.new() -> Report {
  claim not result.has_fault()

  Report { body: "", lines: 0, stumbles: 0, missed_rhymes: 0, unknown: Set() }
}

pub fn Report.is_clean(self) -> Bool {
  claim result == not @has_fault()

  @stumbles == 0 and @missed_rhymes == 0 and @unknown.is_empty()
}

pub spec fn Report.has_blank(self, key: Text) -> Bool { @unknown.has(key) }

pub spec fn Report.has_fault(self) -> Bool {
  @stumbles > 0 or @missed_rhymes > 0 or @unknown.size > 0
}

spec fn needs_blank(said: [SaidWord], key: Text) -> Bool {
  any word in said {
    word.pronunciation is none and spelling.key(word.text) == key
  }
}

pub spec fn is_faulty(review: LineReview) -> Bool {
  review.stumbles?.size != 0 or review.rhyme is :missed(_, _)
}

pub fn Report.add(edit self, file_name: Str, verse: Verse, lines: [LineReview]) {
  // It gains a blank entry for each unknown word and for no other, and loses none.
  claim every key: Text {
    @has_blank(key)
      == ((old self).has_blank(key) or any review in lines { needs_blank(review.words, key) })
  }

  claim @has_fault() == ((old self).has_fault() or any review in lines { is_faulty(review) })

  title = if verse.title.is_empty() { "untitled" } else { verse.title }
  @body.add("{file_name}:{verse.header_number}: {title}\n")
  for review in lines { @add_line(review) }

  @body.add("\n")
}

fn Report.add_line(edit self, review: LineReview) {
  claim every key: Text {
    @has_blank(key) == ((old self).has_blank(key) or needs_blank(review.words, key))
  }

  claim @has_fault() == ((old self).has_fault() or is_faulty(review))

  @body.add(format_line(review))
  @lines += 1
  if review.stumbles is some(found) { @stumbles += found.size }
  if review.rhyme is :missed(_, _) { @missed_rhymes += 1 }
  add_unknown(edit @unknown, review.words)
}

fn add_unknown(edit unknown: Set<Text>, said: [SaidWord]) {
  claim every key: Text {
    unknown.has(key) == ((old unknown).has(key) or needs_blank(said, key))
  }

  claim (unknown.size > 0)
    == ((old unknown).size > 0 or said.any(word => word.pronunciation is none))

  for word in said {
    if word.pronunciation is none { unknown.add(spelling.key(word.text)) }
  }
}

const blanks_heading = "\n;;; Copy these to your house list, and add their sounds.\n"

pub fn Report.text(self) -> Text {
  // It ends with the blank entries, each on a line of its own.
  claim if not @unknown.is_empty() {
    result.ends_with(blanks_heading.bytes + @unknown.keys().flat_map(key => key.bytes + "\n".bytes))
  }

  counts = [
    @stumbles.with_noun("stumble", "stumbles"),
    @missed_rhymes.with_noun("missed rhyme", "missed rhymes"),
    @unknown.size.with_noun("unknown word", "unknown words"),
  ]

  "{@body}{@lines.with_noun("line", "lines")}: {counts.join(", ")}\n{@blanks()}"
}

fn Report.blanks(self) -> Text {
  claim if not @unknown.is_empty() {
    result == blanks_heading.bytes + @unknown.keys().flat_map(key => key.bytes + "\n".bytes)
  }

  if @unknown.is_empty() { return "" }
  var text: Text = blanks_heading
  for key in @unknown.keys() { text.add("{key}\n") }
  text
}

fn format_line(review: LineReview) -> Text {
  places = places_of(review.words)
  var rows: List<List<Text>> = [
    review.words.map(word => word.text),
    review.words.map(word => stress_digits(word)),
  ]
  if review.stumbles is some(found) and not found.is_empty() {
    rows.push(carets(found, places, review.words.size))
  }

  label = "{review.line.number} {review.line.group?.letter else '-'}  ".pad_start(9)
  var text = ""
  for at, row in unicode.format_table(rows, []).lines().map(row => "{row}")
      + notes(review, places) {
    margin = if at == 0 { label } else { " ".repeat(label.size) }
    text.add("{(margin + row).trim_end()}\n")
  }

  text
}

fn notes(review: LineReview, places: [Place]) -> List<Text> {
  var found = List<Text>()
  if review.line.pattern.has_brackets() and review.form is some(form) {
    found.push("read as {patterns.digits(form)}")
  }

  for word in review.words {
    if word.is_alternate and word.pronunciation is some(said) {
      found.push("say \"{word.text}\" as {said.text()}")
    }
  }

  if review.stumbles is some(stumbles) {
    for stumble in stumbles { found.push("stumble: {describe(stumble, review, places)}") }
  } else {
    found.push("rhythm not checked: the line has an unknown word")
  }

  match review.rhyme {
    :not_needed | :kept(_) => {}
    :unchecked => found.push("rhyme not checked: it takes two lines that end in known words")
    :missed(target, miss) => found.push("missed rhyme: {describe_miss(review, target, miss)}")
  }

  found
}

fn describe_miss(review: LineReview, target: Target, miss: Miss) -> Text {
  last = review.words[review.words.size - 1]
  match miss {
    :wrong_sounds(own) =>
      "\"{last.text}\" ({own.text()}) lacks the rhyme {target.end.ending.join(" ")}"
        + " of \"{target.first.text}\" on line {target.first.line_number}"
    :wrong_beat(own, wanted, other) => "\"{last.text}\" ends on a {own.name} beat,"
      + " but \"{other.text}\" on line {other.line_number} ends on a {wanted.name} one"
  }
}

fn stress_digits(word: SaidWord) -> Text {
  syllables = word.syllables() else return "?"
  if syllables.is_empty() { "-" } else { syllables.map(each => each.stress.digit).join("") }
}

// Which word a syllable is in, and which of its syllables it is.
type Place { word: Int, syllable: Int }

fn places_of(said: [SaidWord]) -> List<Place> {
  var places = List<Place>()
  for at, word in said {
    if word.syllables() is some(syllables) {
      for syllable in 0..syllables.size { places.push(Place { word: at, syllable }) }
    }
  }

  places
}

// Returns a cell for each word, and one for the end of the line.
fn carets(found: [Stumble], places: [Place], word_count: Size) -> List<Text> {
  var cells = List.filled(word_count + 1, Text())
  for stumble in found {
    at = match stumble {
      :clash(at, _) | :extra(at) | :missing(at, _) => at
    }

    place = places.get(at) else Place { word: word_count, syllable: 0 }
    cells[place.word] = cells[place.word].pad_end(place.syllable).first_bytes(place.syllable) + "^"
  }

  cells
}

fn describe(stumble: Stumble, review: LineReview, places: [Place]) -> Text {
  beats = review.form else panic("only a line with a form can stumble")
  match stumble {
    :clash(at, beat) => {
      stress = if beats[beat] == :weak { "stressed" } else { "unstressed" }
      "{name_place(places[at], review.words)} is {stress}, but falls on {name_beat(beats, beat)}"
    }
    :extra(at) => "{name_place(places[at], review.words)} has no beat to fall on"
    :missing(next, beat) if next < places.size =>
      "{name_beat(beats, beat)} needs a syllable before {name_place(places[next], review.words)}"
    :missing(_, beat) => "{name_beat(beats, beat)} needs a syllable at the end of the line"
  }
}

fn name_beat(beats: [Beat], at: Int) -> Text { "{beats[at].name} beat {at + 1}" }

fn name_place(place: Place, said: [SaidWord]) -> Text {
  word = said[place.word]
  if word.syllables()?.size == 1 { return "\"{word.text}\"" }
  "syllable {place.syllable + 1} of \"{word.text}\""
}
