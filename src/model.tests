// Compares the review of a generated verse with a model that tries every way to say it. The model
// works on the text of the sounds, and calls none of the program's code.
import ./input { BadLine }
import ./lexicon { Lexicon }
import ./reviews
import ./verses
import ./word_lists

table Spelling | text: Str {
  one          | "one"
  two          | "two"
  three        | "three"
}

table Vowel | text: Str {
  weak_a    | "AA0"
  main_a    | "AA1"
  lesser_a  | "AA2"
  weak_e    | "IY0"
  main_e    | "IY1"
}

table Consonant | text: Str {
  silent        | ""
  t             | "T"
  n             | "N"
}

table Letter | text: Str {
  a          | "A"
  b          | "B"
  free       | "X"
}

// Sizes are drawn as numbers, so that small verses, which test little, are rare.
type UpTo3 = Int where 1 <= it <= 3
type UpTo6 = Int where 1 <= it <= 6
type VowelCount = Int where 0 <= it <= 3

data Record {
  word: Spelling,
  onset: Consonant,
  syllables: [(Vowel, Consonant); 3],
  size: VowelCount,
  is_house: Bool,
}

data Line { words: [Spelling; 3], size: UpTo3, strong: [Bool; 6], beat_count: UpTo6 }

fn Record.sounds(self) -> Text {
  rest = @syllables[..@size].map(((vowel, consonant)) => "{vowel.text} {consonant.text}").join(" ")
  "{@onset.text} {if @size == 0 { "M" } else { rest }}".words().list().join(" ")
}

// In order of importance: stumbles, words that aren't said the house's way, extra or missing
// syllables, syllables read against their stress, and how far down its list each pronunciation is.
type Faults = [Int; 5]

const no_faults: Faults = [0; 5]
const gap: Faults = [1, 0, 1, 0, 0]

fn plus(a: Faults, b: Faults) -> Faults {
  [a[0] + b[0], a[1] + b[1], a[2] + b[2], a[3] + b[3], a[4] + b[4]]
}

fn lesser(a: Faults, b: Faults) -> Faults {
  if b < a { b } else { a }
}

// One way to say a line, with each word's sounds. An unknown word's are empty.
data Way { sounds: List<Text>, faults: Faults }

fn can_take(digits: [u8], at: Int, is_strong: Bool) -> Bool {
  if digits[at] == '2' { return true }
  if digits[at] == '1' { return is_strong or digits.size == 1 }
  is_beside_stress =
    (at > 0 and digits[at - 1] != '0') or (at + 1 < digits.size and digits[at + 1] != '0')
  not is_strong or (digits.size > 1 and not is_beside_stress)
}

fn faults_on(digits: [u8], at: Int, is_strong: Bool) -> Faults {
  if not can_take(digits, at, is_strong) { return [1, 0, 0, 0, 0] }
  if (digits[at] != '0') == is_strong { no_faults } else { [0, 0, 0, 1, 0] }
}

fn rhythm_faults(sounds: [Text], strong: [Bool]) -> Faults {
  var row: List<Faults> = List.filled_by(strong.size + 1, at => [at, 0, at, 0, 0])
  for said in sounds {
    digits = said.bytes.filter(byte => byte.is_digit())
    for syllable in 0..digits.size {
      var next: List<Faults> = [plus(row[0], gap)]
      for at, is_strong in strong {
        on_beat = plus(row[at], faults_on(digits, syllable, is_strong))
        next.push(lesser(on_beat, plus(lesser(row[at + 1], next[at]), gap)))
      }

      row = next
    }
  }

  row[strong.size]
}

// Returns the ways to say one word, in the merged list's order.
fn word_ways(word: Spelling, records: [Record]) -> List<Way> {
  var ways = List<Way>()
  for each in records.filter(each => each.is_house) + records.filter(each => not each.is_house) {
    if each.word != word or ways.any(way => way.sounds[0] == each.sounds()) { continue }
    faults: Faults = [0, if each.is_house { 0 } else { 1 }, 0, 0, ways.size]
    ways.push(Way { sounds: [each.sounds()], faults })
  }

  if ways.is_empty() { [Way { sounds: [""], faults: no_faults }] } else { ways }
}

// Returns the ways with the fewest stumbles. If a word is unknown, only the last has a choice.
fn best_ways(line: Line, records: [Record]) -> List<Way> {
  words = line.words[..line.size]
  is_judged = words.all(word => records.any(each => each.word == word))
  var ways: List<Way> = [Way { sounds: [], faults: no_faults }]
  for at, word in words {
    var listed = word_ways(word, records)
    if not is_judged and at < words.size - 1 { listed.truncate(1) }
    ways = ways.flat_map(start => listed.map(next => Way {
      sounds: start.sounds + next.sounds,
      faults: plus(start.faults, next.faults),
    }))
  }

  if not is_judged { return ways }
  for edit way in ways {
    way.faults = plus(way.faults, rhythm_faults(way.sounds, line.strong[..line.beat_count]))
  }

  fewest = ways.map(way => way.faults[0]).min()
  ways.filter(way => way.faults[0] == fewest)
}

fn endings_of(way: Way) -> List<Text> {
  sounds = way.sounds[way.sounds.size - 1].words().list()
  marks = sounds.map(sound => sound[sound.size - 1])
  var found = List<Text>()
  for at, mark in marks {
    later = marks[at + 1..]
    can_begin = match mark {
      '1' => not later.has('1')
      '2' => not later.has('1') and (marks.has('1') or not later.has('2'))
      '0' => not later.has('0') and not marks.has('1') and not marks.has('2')
      else => at == 0 and not marks.any(each => each.is_digit())
    }

    if can_begin {
      found.push(sounds[at..].map(sound => sound.first_bytes(2)).join(" "))
    }
  }

  found
}

// A line's best ways, beside the way that the program chose and its verdict.
data Outcome { number: Int, ways: List<Way>, chosen: Way, rhyme: reviews.Rhyme }

fn Outcome.can_rhyme(self, ending: Str) -> Bool { @ways.any(way => endings_of(way).has(ending)) }

// Returns the faults of the best way that has the ending, or else of the best of all.
fn Outcome.faults_for(self, ending: Str) -> Faults {
  best = @ways.min_by(way => (not endings_of(way).has(ending), way.faults)) else panic("no ways")
  best.faults
}

// The best ending loses the fewest rhymes, then has the fewest faults, and then is the earliest.
fn score(group: [Outcome], ending: Str) -> (Int, Faults, Int) {
  var faults = no_faults
  for line in group { faults = plus(faults, line.faults_for(ending)) }
  first = group.first_where(line => line.can_rhyme(ending)) else panic("no line has the ending")
  (group.count(line => not line.can_rhyme(ending)), faults, first.number)
}

fn check_rhyme(group: [Outcome]) {
  known = group.filter(line => not endings_of(line.chosen).is_empty())
  if known.size < 2 {
    for line in group {
      expect line.rhyme == if group.size < 2 { :not_needed } else { :unchecked }
      expect line.chosen.faults == line.faults_for("")
    }

    return
  }

  target = match known[0].rhyme {
    :kept(target) | :missed(target) => target
    :not_needed | :unchecked => panic("the rhyme wasn't checked")
  }

  ending = target.end.ending.join(" ")
  possible = group.flat_map(line => line.ways.flat_map(way => endings_of(way)))
  expect score(group, ending) == Set.of(possible).map(each => score(group, each)).min()
  expect target.first.line_number == score(group, ending).2
  for line in group {
    own = endings_of(line.chosen)
    expect own.has(ending) == line.can_rhyme(ending)
    expect line.chosen.faults == line.faults_for(ending)
    expect line.rhyme
      == if own.is_empty() {
        :unchecked
      } else if own.has(ending) {
        :kept(target)
      } else {
        :missed(target)
      }
  }
}

fn real_review(lines: [Line], scheme: [Letter], records: [Record]) -> List<reviews.LineReview> {
  var merged = Lexicon.new()
  for record in records {
    source: lexicon.Source = if record.is_house { :house } else { :dictionary }
    merged.merge(word_lists.parse("{record.word.text} {record.sounds()}"), source)
  }

  patterns = lines.map(line => {
    line.strong[..line.beat_count].map(is_strong => if is_strong { "1" } else { "0" }).join("")
  })

  header = "@ {patterns.join("/")} {scheme.map(letter => letter.text).join("")}"
  texts = lines.map(line => line.words[..line.size].map(word => word.text).join(" "))
  reviews.review(verses.parse("{header}\n{texts.join("\n")}")[0], merged)
}

fn check_verse(lines: [Line], scheme: [Letter], records: [Record]) {
  letters = scheme.filter(letter => letter != :free)
  if not letters.is_empty() and Set.of(letters).size == letters.size {
    expect real_review(lines, scheme, records) fails BadLine { number: 1, .. }
    return
  }

  reviewed = real_review(lines, scheme, records)
  expect reviewed.size == lines.size

  var groups = Map<(Int, Letter), List<Outcome>>()
  for at, line in lines {
    ways = best_ways(line, records)
    said = reviewed[at].words.map(word => word.pronunciation.map(each => each.text()) else "")
    chosen = ways.first_where(each => each.sounds == said) else panic("it isn't a best way")
    expect reviewed[at].stumbles?.size == if said.has("") { none } else { chosen.faults[0] }

    letter = scheme[at % scheme.size]
    stanza = if letter == :free { at } else { at / scheme.size }
    groups.get_or_insert((stanza, letter), [])
      .push(Outcome { number: at + 2, ways, chosen, rhyme: reviewed[at].rhyme })
  }

  for _, group in groups { check_rhyme(group) }
}

test "no other pronunciations give a better verse" (records: [Record; 9], lines: [Line; 3]) {
  check_verse(lines, [:a, :a, :a], records)
}

test "each rhyme of any scheme is judged by itself" (
  records: [Record; 9],
  lines: [Line; 6],
  letters: [Letter; 6],
) {
  for size in [1, 2, 3, 6] { check_verse(lines, letters[..size], records) }
}

type RecordCount = Int where 0 <= it <= 4

test "a short word list leaves words unknown" (
  records: [Record; 4],
  count: RecordCount,
  lines: [Line; 4],
) {
  check_verse(lines, [:a, :a, :a, :a], records[..count])
}
