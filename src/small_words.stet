// Says small words, such as "to" and "read", the usual way, so that they need no note.
import ./lexicon { Entry }
import ./pronunciations { Pronunciation }
import ./readings { Reading }
import ./words { Word }

fn has_one_syllable(pronunciation: Pronunciation) -> Bool {
  pronunciation.sounds.count(sound => sound.stress is not none) == 1
}

fn is_small(entry: Entry) -> Bool {
  entry.house.all(has_one_syllable) and entry.dictionary.all(has_one_syllable)
}

// Returns the reading's choices, with each small word before the last said its first way. If that
// would add a stumble, as an unstressed "and" can on a strong beat, the fewest that avoid it stay
// as they were.
pub fn usual_choices(reading: Reading, line: [Word]) -> List<Int> {
  chosen = reading.choices
  form = reading.form else return chosen
  usual = List.filled_by(line.size, at => {
    if chosen[at] > 0 and at < line.size - 1 and is_small(line[at].entry) { 0 } else { chosen[at] }
  })

  if usual == chosen { return usual }

  // The search avoids stumbles first, and then favors the house. So it's run again on just these
  // two ways to say each word, with the usual one as the house's.
  narrowed = List.filled_by(line.size, at => Word {
    text: "",
    entry: line[at].entry.narrowed_to(usual[at], chosen[at]),
  })

  picks = readings.fitted(narrowed, form)[0].choices
  List.filled_by(line.size, at => if picks[at] == 0 { usual[at] } else { chosen[at] })
}
