// Judges a verse. The search only hands over its choices, and all that's reported is worked out
// from the one pronunciation that each word is then given.
import ./lexicon { Lexicon }
import ./pronunciations { Pronunciation }
import ./readings
import ./rhythm { Beat, Stumble, Syllable }
import ./verses { Verse, VerseLine }
import ./words { Word }

// An unknown word has no pronunciation. An alternate is any but the word's first.
pub data SaidWord { text: Text, pronunciation: Pronunciation?, is_alternate: Bool }

// `stumbles` is none if the rhythm can't be judged.
pub data LineReview { line: VerseLine, words: List<SaidWord>, stumbles: List<Stumble>? }

pub fn review(verse: Verse, merged: Lexicon) -> List<LineReview> {
  verse.lines.map(line => {
    found = words.look_up(line.text, merged)
    reading =
      readings.best(found, line.beats).min_by(each => each.cost) else panic("a line has a reading")
    review_line(line, found, reading.choices)
  })
}

fn say(word: Word, choice: Int) -> SaidWord {
  SaidWord {
    text: word.text,
    pronunciation: if word.entry.is_unknown() { none } else { word.entry.alternates()[choice] },
    is_alternate: choice > 0,
  }
}

pub fn SaidWord.syllables(self) -> List<Syllable>? { rhythm.syllables(try @pronunciation) }

fn review_line(line: VerseLine, found: [Word], choices: [Int]) -> LineReview {
  // A known word is said in one of its listed ways, and an unknown word isn't said at all.
  claim result.words.size == found.size
  claim every at, word in found {
    match result.words[at].pronunciation {
      some(said) => word.entry.house.has(said) or word.entry.dictionary.has(said)
      none => word.entry.is_unknown()
    }
  }

  // The rhythm is judged just when every word is known.
  claim (result.stumbles is none) == found.any(word => word.entry.is_unknown())

  said = List.filled_by(found.size, at => say(found[at], choices[at]))
  LineReview { line, words: said, stumbles: stumbles_of(said, line.beats) }
}

fn stumbles_of(said: [SaidWord], beats: [Beat]) -> List<Stumble>? {
  claim (result is none) == said.any(word => word.pronunciation is none)

  var syllables = List<Syllable>()
  for word in said { syllables += try word.syllables() }
  rhythm.stumbles(syllables, beats)
}
