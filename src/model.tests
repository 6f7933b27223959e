// Compares the review of a generated verse with a model that tries every form and every way to say
// it. The model works on the text of the sounds, and calls none of the program's code.
import ./input { BadLine }
import ./lexicon { Lexicon }
import ./reviews
import ./verses
import ./word_lists

table Spelling | text: Str {
  one          | "one"
  two          | "two"
  three        | "three"
}

table Vowel | text: Str {
  weak_a    | "AA0"
  main_a    | "AA1"
  lesser_a  | "AA2"
  weak_e    | "IY0"
  main_e    | "IY1"
}

table Consonant | text: Str {
  silent        | ""
  t             | "T"
  n             | "N"
}

table Letter | text: Str {
  a          | "A"
  b          | "B"
  free       | "X"
}

// Sizes are drawn as numbers, so that small verses, which test little, are rare.
type UpTo3 = Int where 1 <= it <= 3
type UpTo6 = Int where 1 <= it <= 6
type VowelCount = Int where 0 <= it <= 3

data Record {
  word: Spelling,
  onset: Consonant,
  syllables: [(Vowel, Consonant); 3],
  size: VowelCount,
  is_house: Bool,
}

table Brackets | text: Str | alternatives: Str {
  absent       | ""        | ""
  lone_weak    | "(0)"     | "|0"
  lone_strong  | "(1)"     | "|1"
  either       | "(1|0)"   | "1|0"
  inversion    | "(01|10)" | "01|10"
  weak_run     | "(00|0|)" | "00|0|"
}

// Its pattern is some fixed beats between two pairs of brackets.
data Line {
  words: [Spelling; 3],
  size: UpTo3,
  opening: Brackets,
  strong: [Bool; 6],
  beat_count: UpTo6,
  closing: Brackets,
}

fn Line.fixed_beats(self) -> Text {
  @strong[..@beat_count].map(is_strong => if is_strong { "1" } else { "0" }).join("")
}

fn Line.forms(self) -> List<Text> {
  @opening.alternatives.split('|').list().flat_map(start => {
    @closing.alternatives.split('|').map(end => "{start}{@fixed_beats()}{end}")
  })
}

fn Record.sounds(self) -> Text {
  rest = @syllables[..@size].map(((vowel, consonant)) => "{vowel.text} {consonant.text}").join(" ")
  "{@onset.text} {if @size == 0 { "M" } else { rest }}".words().list().join(" ")
}

// In order of importance: stumbles, words that aren't said the house's way, extra or missing
// syllables, syllables read against their stress, and how far down its list each pronunciation is.
type Faults = [Int; 5]

const no_faults: Faults = [0; 5]
const gap: Faults = [1, 0, 1, 0, 0]

fn plus(a: Faults, b: Faults) -> Faults {
  [a[0] + b[0], a[1] + b[1], a[2] + b[2], a[3] + b[3], a[4] + b[4]]
}

fn lesser(a: Faults, b: Faults) -> Faults {
  if b < a { b } else { a }
}

// One way to say a line, with each word's sounds. An unknown word's are empty, and so is the form
// of its line.
data Way { sounds: List<Text>, faults: Faults, form: Text = "" }

fn can_take(digits: [u8], at: Int, is_strong: Bool) -> Bool {
  if digits[at] == '2' { return true }
  if digits[at] == '1' { return is_strong or digits.size == 1 }
  is_beside_stress =
    (at > 0 and digits[at - 1] != '0') or (at + 1 < digits.size and digits[at + 1] != '0')
  not is_strong or (digits.size > 1 and not is_beside_stress)
}

fn faults_on(digits: [u8], at: Int, is_strong: Bool) -> Faults {
  if not can_take(digits, at, is_strong) { return [1, 0, 0, 0, 0] }
  if (digits[at] != '0') == is_strong { no_faults } else { [0, 0, 0, 1, 0] }
}

fn rhythm_faults(sounds: [Text], strong: [Bool]) -> Faults {
  var row: List<Faults> = List.filled_by(strong.size + 1, at => [at, 0, at, 0, 0])
  for said in sounds {
    digits = said.bytes.filter(byte => byte.is_digit())
    for syllable in 0..digits.size {
      var next: List<Faults> = [plus(row[0], gap)]
      for at, is_strong in strong {
        on_beat = plus(row[at], faults_on(digits, syllable, is_strong))
        next.push(lesser(on_beat, plus(lesser(row[at + 1], next[at]), gap)))
      }

      row = next
    }
  }

  row[strong.size]
}

// Returns the ways to say one word, in the merged list's order.
fn word_ways(word: Spelling, records: [Record]) -> List<Way> {
  var ways = List<Way>()
  for each in records.filter(each => each.is_house) + records.filter(each => not each.is_house) {
    if each.word != word or ways.any(way => way.sounds[0] == each.sounds()) { continue }
    faults: Faults = [0, if each.is_house { 0 } else { 1 }, 0, 0, ways.size]
    ways.push(Way { sounds: [each.sounds()], faults })
  }

  if ways.is_empty() { [Way { sounds: [""], faults: no_faults }] } else { ways }
}

// Returns the ways with the fewest stumbles, in the order of their forms. If a word is unknown,
// only the last has a choice.
fn best_ways(line: Line, records: [Record]) -> List<Way> {
  words = line.words[..line.size]
  is_judged = words.all(word => records.any(each => each.word == word))
  var ways: List<Way> = [Way { sounds: [], faults: no_faults }]
  for at, word in words {
    var listed = word_ways(word, records)
    if not is_judged and at < words.size - 1 { listed.truncate(1) }
    ways = ways.flat_map(start => listed.map(next => Way {
      sounds: start.sounds + next.sounds,
      faults: plus(start.faults, next.faults),
    }))
  }

  if not is_judged { return ways }
  ways = line.forms().flat_map(form => ways.map(way => Way {
    sounds: way.sounds,
    faults: plus(way.faults, rhythm_faults(way.sounds, form.bytes.map(digit => digit == '1'))),
    form,
  }))

  fewest = ways.map(way => way.faults[0]).min()
  ways.filter(way => way.faults[0] == fewest)
}

fn endings_of(way: Way) -> List<Text> {
  sounds = way.sounds[way.sounds.size - 1].words().list()
  marks = sounds.map(sound => sound[sound.size - 1])
  var found = List<Text>()
  for at, mark in marks {
    later = marks[at + 1..]
    can_begin = match mark {
      '1' => not later.has('1')
      '2' => not later.has('1') and (marks.has('1') or not later.has('2'))
      '0' => not later.has('0') and not marks.has('1') and not marks.has('2')
      else => at == 0 and not marks.any(each => each.is_digit())
    }

    if can_begin {
      found.push(sounds[at..].map(sound => sound.first_bytes(2)).join(" "))
    }
  }

  found
}

// Returns what a way may become once its small words are said their first ways. As many as can
// without adding a stumble are, and all else stays as it is.
fn with_first_ways(way: Way, line: Line, records: [Record]) -> List<List<Text>> {
  if way.form.is_empty() { return [way.sounds] }
  var options: List<Way> = [Way { sounds: [], faults: no_faults }]
  for at, sounds in way.sounds {
    listed = word_ways(line.words[at], records).map(each => each.sounds[0])
    is_small = listed.all(each => each.bytes.count(byte => byte.is_digit()) == 1)
    wanted = if is_small and at < line.size - 1 { listed[0] } else { sounds }
    options = options.flat_map(start => Set.of([wanted, sounds]).keys().map(next => Way {
      sounds: start.sounds + [next],
      faults: plus(start.faults, [0, if next == wanted { 0 } else { 1 }, 0, 0, 0]),
    }))
  }

  strong = way.form.bytes.map(digit => digit == '1')
  for edit option in options {
    option.faults = plus(option.faults, rhythm_faults(option.sounds, strong))
  }

  fewest = options.map(option => option.faults).min()
  options.filter(option => option.faults == fewest).map(option => option.sounds)
}

// A line's best ways, beside the program's verdict and the ways that could have become what it
// said. Those all have the same form, last word and number of stumbles.
data Outcome { number: Int, ways: List<Way>, origins: List<Way>, rhyme: reviews.Rhyme }

fn Outcome.chosen(self) -> Way { @origins[0] }

// An ending and the digit of a last beat, which is empty if the lines needn't end alike.
data Pair { ending: Text, beat: Text }

fn Way.keeps(self, pair: Pair) -> Bool {
  endings_of(self).has(pair.ending) and (@form.is_empty() or @form.ends_with(pair.beat))
}

fn Outcome.can_rhyme(self, pair: Pair) -> Bool { @ways.any(way => way.keeps(pair)) }

// Returns the best way that keeps one of the pairs, or else the best of all.
fn Outcome.best_for(self, pairs: [Pair]) -> Way {
  @ways.min_by(way => (not pairs.any(pair => way.keeps(pair)), way.faults)) else panic("no ways")
}

fn Outcome.expect_best_for(self, pairs: [Pair]) {
  best = @best_for(pairs)
  expect @origins.any(way => way.faults == best.faults and way.form == best.form)
}

// The best pair loses the fewest rhymes, then has the fewest faults, and then is the earliest.
fn score(group: [Outcome], pair: Pair) -> (Int, Faults, Int) {
  var faults = no_faults
  for line in group { faults = plus(faults, line.best_for([pair]).faults) }
  first = group.first_where(line => line.can_rhyme(pair)) else panic("no line keeps the pair")
  (group.count(line => not line.can_rhyme(pair)), faults, first.number)
}

fn best_pairs(group: [Outcome], must_end_alike: Bool) -> List<Pair> {
  beats: List<Text> = if must_end_alike { ["0", "1"] } else { [""] }
  endings = Set.of(group.flat_map(line => line.ways.flat_map(way => endings_of(way)))).keys()
  possible = endings
    .flat_map(ending => beats.map(beat => Pair { ending, beat }))
    .filter(pair => group.any(line => line.can_rhyme(pair)))
  best = possible.map(pair => score(group, pair)).min()
  possible.filter(pair => score(group, pair) == best)
}

fn check_rhyme(group: [Outcome], must_end_alike: Bool) {
  known = group.filter(line => not endings_of(line.chosen()).is_empty())
  if known.size < 2 {
    for line in group {
      expect line.rhyme == if group.size < 2 { :not_needed } else { :unchecked }
      line.expect_best_for([])
    }

    return
  }

  target = match known[0].rhyme {
    :kept(target) | :missed(target, _) => target
    :not_needed | :unchecked => panic("the rhyme wasn't checked")
  }

  pair = Pair { ending: target.end.ending.join(" "), beat: target.end.last_beat?.digit else "" }
  tied = best_pairs(group, must_end_alike).filter(each => each.ending == pair.ending)
  expect tied.has(pair)

  // If the two beats still tie, the earliest line with a form that can keep either pair decides.
  with_forms = group.filter(line => not line.chosen().form.is_empty())
  if with_forms.first_where(line => tied.any(each => line.can_rhyme(each))) is some(decider) {
    expect decider.best_for(tied).keeps(pair)
  }

  expect target.first.line_number == group.first_where(line => line.can_rhyme(pair))?.number
  expect target.first_with_form?.line_number
    == with_forms.first_where(line => line.can_rhyme(pair))?.number
  for line in group {
    own = endings_of(line.chosen())
    expect line.chosen().keeps(pair) == line.can_rhyme(pair)
    line.expect_best_for([pair])
    if own.is_empty() {
      expect line.rhyme == :unchecked
    } else if line.chosen().keeps(pair) {
      expect line.rhyme == :kept(target)
    } else {
      :missed(missed, miss) = line.rhyme else panic("the rhyme wasn't missed")
      expect missed == target and (miss is :wrong_beat(_, _, _)) == own.has(pair.ending)

      // A note on the last beat needs a line to name.
      expect not own.has(pair.ending) or target.first_with_form is not none
    }
  }
}

fn real_review(lines: [Line], scheme: [Letter], records: [Record]) -> List<reviews.LineReview> {
  var merged = Lexicon.new()
  for record in records {
    source: lexicon.Source = if record.is_house { :house } else { :dictionary }
    merged.merge(word_lists.parse("{record.word.text} {record.sounds()}"), source)
  }

  patterns = lines.map(line => "{line.opening.text}{line.fixed_beats()}{line.closing.text}")
  header = "@ {patterns.join("/")} {scheme.map(letter => letter.text).join("")}"
  texts = lines.map(line => line.words[..line.size].map(word => word.text).join(" "))
  reviews.review(verses.parse("{header}\n{texts.join("\n")}")[0], merged)
}

fn check_verse(lines: [Line], scheme: [Letter], records: [Record]) {
  letters = scheme.filter(letter => letter != :free)
  if not letters.is_empty() and Set.of(letters).size == letters.size {
    expect real_review(lines, scheme, records) fails BadLine { number: 1, .. }
    return
  }

  reviewed = real_review(lines, scheme, records)
  expect reviewed.size == lines.size

  var groups = Map<(Int, Letter), List<Outcome>>()
  for at, line in lines {
    ways = best_ways(line, records)
    said = reviewed[at].words.map(word => word.pronunciation.map(each => each.text()) else "")
    form = reviewed[at].form.map(beats => beats.map(beat => beat.digit).join("")) else ""
    origins = ways.filter(way => way.form == form and with_first_ways(way, line, records).has(said))
    chosen = origins.first() else panic("it isn't a best way")
    expect reviewed[at].stumbles?.size == if said.has("") { none } else { chosen.faults[0] }
    for word_at, word in reviewed[at].words {
      first = word_ways(line.words[word_at], records)[0].sounds[0]
      expect word.is_alternate == (said[word_at] != first)
    }

    letter = scheme[at % scheme.size]
    stanza = if letter == :free { at } else { at / scheme.size }
    groups.get_or_insert((stanza, letter), [])
      .push(Outcome { number: at + 2, ways, origins, rhyme: reviewed[at].rhyme })
  }

  must_end_alike = lines.any(line => {
    line.forms().any(form => form.ends_with("0")) and line.forms().any(form => form.ends_with("1"))
  })

  for _, group in groups { check_rhyme(group, must_end_alike) }
}

fn check_with_and_without_brackets(lines: [Line], scheme: [Letter], records: [Record]) {
  check_verse(lines, scheme, records)
  check_verse(
    lines.map(line => Line { ..line, opening: :absent, closing: :absent }),
    scheme,
    records,
  )
}

test "no other pronunciations give a better verse" (records: [Record; 9], lines: [Line; 3]) {
  check_with_and_without_brackets(lines, [:a, :a, :a], records)
}

test "each rhyme of any scheme is judged by itself" (
  records: [Record; 9],
  lines: [Line; 6],
  letters: [Letter; 6],
) {
  for size in [1, 2, 3, 6] {
    check_with_and_without_brackets(lines, letters[..size], records)
  }
}

type RecordCount = Int where 0 <= it <= 4

test "a short word list leaves words unknown" (
  records: [Record; 4],
  count: RecordCount,
  lines: [Line; 4],
) {
  check_with_and_without_brackets(lines, [:a, :a, :a, :a], records[..count])
}

// Ties are rare above, so these words all rhyme and can take either beat, and "three" is unknown.
test "ties between the two last beats are settled as the model says" (lines: [Line; 4]) {
  one = Record { word: :one, onset: :t, syllables: [(:main_a, :n); 3], size: 1, is_house: false }
  two = Record { ..one, word: :two, syllables: [(:lesser_a, :n); 3], size: 2 }
  short = lines.map(line => Line { ..line, beat_count: 1 })
  check_verse(short, [:a, :a, :a, :a], [one, two])
  check_verse(short[..3], [:a, :a, :a], [one, two])
}

// Small words with several ways are rare above, so here every word but "three" is small.
test "small words are said as the model says" (records: [Record; 9], lines: [Line; 4]) {
  small =
    records.map(record => if record.word == :three { record } else { Record { ..record, size: 1 } })
  check_with_and_without_brackets(lines, [:a, :a, :a, :a], small)
}
