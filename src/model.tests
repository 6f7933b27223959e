// Compares the review of a generated verse with a model that tries every way to say it. The model
// works on the text of the sounds, and calls none of the program's code.
import ./lexicon { Lexicon }
import ./reviews
import ./verses
import ./word_lists

table Spelling | text: Str {
  one          | "one"
  two          | "two"
  three        | "three"
}

table Vowel | text: Str {
  weak_a    | "AA0"
  main_a    | "AA1"
  lesser_a  | "AA2"
  weak_e    | "IY0"
  main_e    | "IY1"
}

// Sizes are drawn as numbers, so that small verses, which test little, are rare.
type UpTo3 = Int where 1 <= it <= 3
type UpTo6 = Int where 1 <= it <= 6
data Record { word: Spelling, vowels: [Vowel; 3], size: UpTo3, is_house: Bool }
data Line { words: [Spelling; 3], size: UpTo3, strong: [Bool; 6], beat_count: UpTo6 }

fn Record.sounds(self) -> Text { @vowels[..@size].map(vowel => vowel.text).join(" ") }

// One way to say a line, with each word's sounds.
data Way { sounds: List<Text>, stumbles: Int, house_words: Int }

fn can_take(digits: [u8], at: Int, is_strong: Bool) -> Bool {
  if digits[at] == '2' { return true }
  if digits[at] == '1' { return is_strong or digits.size == 1 }
  is_beside_stress =
    (at > 0 and digits[at - 1] != '0') or (at + 1 < digits.size and digits[at + 1] != '0')
  not is_strong or (digits.size > 1 and not is_beside_stress)
}

// Each syllable says whether it can take a weak beat, and a strong one.
fn distance(syllables: [(Bool, Bool)], strong: [Bool]) -> Int {
  var row = List.filled_by(strong.size + 1, at => Int(at))
  for (takes_weak, takes_strong) in syllables {
    var next: List<Int> = [row[0] + 1]
    for at, is_strong in strong {
      suits = if is_strong { takes_strong } else { takes_weak }
      next.push(min(row[at] + if suits { 0 } else { 1 }, min(row[at + 1], next[at]) + 1))
    }

    row = next
  }

  row[strong.size]
}

fn way_of(sounds: [Text], line: Line, records: [Record]) -> Way {
  var syllables = List<(Bool, Bool)>(), house_words = 0
  for word, said in sounds {
    digits = said.bytes.filter(byte => byte.is_digit())
    for at in 0..digits.size {
      syllables.push((can_take(digits, at, false), can_take(digits, at, true)))
    }

    if records.any(
      each => each.is_house and each.word == line.words[word] and each.sounds() == said
    ) {
      house_words += 1
    }
  }

  Way { sounds, stumbles: distance(syllables, line.strong[..line.beat_count]), house_words }
}

// Returns the ways with the fewest stumbles, or none if a word is unknown.
fn best_ways(line: Line, records: [Record]) -> List<Way>? {
  var partial: List<List<Text>> = [[]]
  for word in line.words[..line.size] {
    listed = Set.of(records.filter(each => each.word == word).map(each => each.sounds())).keys()
    partial = partial.flat_map(start => listed.map(sounds => start + [sounds]))
  }

  ways = partial.map(sounds => way_of(sounds, line, records))
  fewest = try ways.map(way => way.stumbles).min()
  ways.filter(way => way.stumbles == fewest)
}

fn rhymes_on(way: Way, ending: Str) -> Bool {
  vowels = way.sounds[way.sounds.size - 1].words().list()
  digits = vowels.map(vowel => vowel[2])
  for at, digit in digits {
    later = digits[at + 1..]
    can_begin = match digit {
      '1' => not later.has('1')
      '2' => not later.has('1') and (digits.has('1') or not later.has('2'))
      else => later.is_empty() and digits.all(each => each == '0')
    }

    if can_begin and vowels[at..].map(vowel => vowel[..2]).join(" ") == ending { return true }
  }

  false
}

const all_endings: List<Text> = [
  "AA", "IY", "AA AA", "AA IY", "IY AA", "IY IY",
  "AA AA AA", "AA AA IY", "AA IY AA", "AA IY IY", "IY AA AA", "IY AA IY", "IY IY AA", "IY IY IY",
]

// Returns the most lines that can rhyme, and then the most words that can be said the house's way.
fn best_score(lines: [List<Way>]) -> (Int, Int) {
  var best = (0, 0)
  for ending in all_endings {
    var rhyming = 0, house_words = 0
    for ways in lines {
      way = ways.max_by(each => (rhymes_on(each, ending), each.house_words)) else panic("no ways")
      if rhymes_on(way, ending) { rhyming += 1 }
      house_words += way.house_words
    }

    if (rhyming, house_words) > best { best = (rhyming, house_words) }
  }

  best
}

fn real_review(lines: [Line], records: [Record]) -> List<reviews.LineReview> {
  var merged = Lexicon.new()
  for record in records {
    source: lexicon.Source = if record.is_house { :house } else { :dictionary }
    word_lists.merge_into(edit merged, "{record.word.text} {record.sounds()}", source)
  }

  patterns = lines.map(line => {
    line.strong[..line.beat_count].map(is_strong => if is_strong { "1" } else { "0" }).join("")
  })

  texts = lines.map(line => line.words[..line.size].map(word => word.text).join(" "))
  verse = verses.parse("@ {patterns.join("/")} {"A".repeat(lines.size)}\n{texts.join("\n")}")[0]
  reviews.review(verse, merged)
}

test "no other pronunciations give a better verse" (records: [Record; 9], lines: [Line; 3]) {
  reviewed = real_review(lines, records)
  var possible = List<List<Way>>(), chosen = List<Way>()
  for at, line in lines {
    ways = best_ways(line, records) else {
      expect reviewed[at].stumbles is none
      continue
    }

    said = reviewed[at].words.filter_map(word => word.pronunciation.map(each => each.text()))
    way = ways.first_where(each => each.sounds == said) else panic("it isn't a best way")
    expect reviewed[at].stumbles?.size == way.stumbles
    match reviewed[at].rhyme {
      :kept(target) => expect rhymes_on(way, target.ending.join(" "))
      :missed(target) => expect not rhymes_on(way, target.ending.join(" "))
      :not_needed | :unchecked => expect lines.any(each => best_ways(each, records) is none)
    }

    possible.push(ways)
    chosen.push(way)
  }

  if chosen.size == lines.size {
    kept = reviewed.count(line => line.rhyme is :kept(_))
    expect (kept, chosen.sum(way => way.house_words)) == best_score(possible)
  }
}
