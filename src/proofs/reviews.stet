// Why the candidate that's chosen for a line is the best way to say it.
part of reviews

spec fn is_verdict(rhyme: Rhyme, said: [SaidWord], goal: Goal) -> Bool {
  match goal {
    :nothing => rhyme == :not_needed
    :unknown => rhyme == :unchecked
    :rhyme(target) => match said.last()?.pronunciation {
      some(last) => rhyme
        == if rhymes.is_ending(target.ending, last) { :kept(target) } else { :missed(target) }
      none => rhyme == :unchecked
    }
  }
}

proof fn every_word_is_said(said: [SaidWord], way: [Pronunciation]) {
  require said.size == way.size and every at, word in said { word.pronunciation == way[at] }
  claim way_in(said) == way
  decreases said.size

  if said.size > 0 {
    last = said.size - 1
    every_word_is_said(said[..last], way[..last])
    prove said == said[..last] + [said[last]]
  }
}

proof fn choice_is_as_good(
  draft: Draft,
  goal: Goal,
  chosen: Int,
  reviewed: LineReview,
  other: [Pronunciation],
) {
  require chosen
    == (draft.candidates.find_where(
      each => goal is :rhyme(target) and each.endings.has(target.ending)
    ) else 0)
  require reviewed.line == draft.line and says(reviewed.words, draft.words)
  require every at, word in draft.words {
    draft.candidates[chosen].reading.choices.get(at) is some(choice)
      and reviewed.words[at].pronunciation == word.entry.listed().get(choice)
  }

  require is_verdict(reviewed.rhyme, reviewed.words, goal) and readings.is_way(other, draft.words)
  claim reviewed.is_as_good_as(other, draft.words)

  line = draft.words
  beats = draft.line.beats
  prove readings.is_known(line)
  prove reviewed.stumbles is not none
  if line.size > 0 {
    found = draft.candidates.map(each => each.reading)
    reading = draft.candidates[chosen].reading
    prove readings.are_best(found, line, beats)
    prove found[chosen] == reading
    prove readings.is_costed(reading, line, beats)
    every_word_is_said(reviewed.words, readings.way_of(reading.choices, line))
    way = Way { words: other }
    prove readings.is_matched(way.words, found, line, beats)
    prove reading.cost.stumbles <= readings.stumbles_in(other, beats)
    prove rhymes.has_its_endings(draft.candidates[chosen], line)
    prove reviewed.words.last()?.pronunciation == reading.last_word(line)
    if reading.cost.stumbles == readings.stumbles_in(other, beats) {
      rival = found.find_where(
        each => each.last_word(line) == other.last()
          and each.cost.stumbles == readings.stumbles_in(other, beats)
          and each.cost.from_dictionary <= readings.from_dictionary(other, line)
      ) else 0
      prove found[rival].last_word(line) == other.last()
      prove rhymes.has_its_endings(draft.candidates[rival], line)
      prove if chosen <= rival {
        reading.cost.from_dictionary <= readings.from_dictionary(other, line)
      }
    }
  } else {
    prove way_in(reviewed.words) == other
  }
}
