// Says small words, such as "to" and "read", their first way, so that they need no note.
import ./lexicon { Entry }
import ./patterns { Form }
import ./pronunciations { Pronunciation }
import ./readings { Reading, Way, from_dictionary, stumbles_in, way_of }
import ./rhythm
import ./search { Choices, Offer, Option, Solution }
import ./words { Word }

part proofs/small_words

fn has_one_syllable(pronunciation: Pronunciation) -> Bool {
  claim result == (rhythm.syllables_of(pronunciation).size == 1)

  pronunciation.sounds.count(sound => sound.stress is not none) == 1
}

fn is_small(entry: Entry) -> Bool {
  entry.house.all(has_one_syllable) and entry.dictionary.all(has_one_syllable)
}

// Returns the reading's choices, with each small word before the last said its first way. If that
// would add a stumble, as an unstressed "and" can on a strong beat, the fewest that avoid it stay
// as they were.
pub fn first_way_choices(reading: Reading, line: [Word]) -> List<Int> {
  proved require if reading.form is some(form) { readings.is_costed(reading, line, form) }
  claim if reading.form is none { result == reading.choices }
  claim if reading.form is some(form) {
    result.size == line.size
      and readings.are_choices(result, line)
      and is_with_first_ways(way_of(result, line), way_of(reading.choices, line), line, form)
  }

  chosen = reading.choices
  form = reading.form else return chosen
  wanted = List.filled_by(line.size, at => {
    if chosen[at] > 0 and at < line.size - 1 and is_small(line[at].entry) { 0 } else { chosen[at] }
  })

  prove is_all_first(way_of(wanted, line), way_of(chosen, line), line)

  if wanted == chosen { return wanted }

  // The search avoids stumbles first, and then takes as many favored options as it can.
  offers = List.filled_by(line.size, at => offer_either(line[at].entry, wanted[at], chosen[at]))
  found = search.solve(offers, form)[0]
  choices =
    List.filled_by(line.size, at => if found.choices[at] == 0 { wanted[at] } else { chosen[at] })
  proof search_gives_first_ways(
    found,
    offers,
    way_of(choices, line),
    way_of(wanted, line),
    way_of(chosen, line),
    line,
    form,
  )
  choices
}

// Offers the wanted way, which is favored, and then the chosen way if that's another.
fn offer_either(entry: Entry, wanted: Int, chosen: Int) -> Offer {
  proved require 0 <= wanted < entry.listed().size and 0 <= chosen < entry.listed().size
  claim is_either(result, entry.listed()[wanted], entry.listed()[chosen])

  favored = Option { syllables: rhythm.syllables(entry.pronunciation(wanted)), is_favored: true }
  if chosen == wanted { return [favored] }
  [favored, Option { syllables: rhythm.syllables(entry.pronunciation(chosen)), is_favored: false }]
}
