// Chooses the sounds that a group of lines will rhyme on, and their last beat.
import ./patterns { Form, Pattern }
import ./pronunciations { Pronunciation, Sound, Stress }
import ./readings { Reading }
import ./rhythm { Beat, Cost }
import ./words { Word }

// The names of a word's sounds, from a stressed vowel to the end.
pub type Ending = List<Text>

spec fn has_stress(sounds: [Sound], from: Int, stress: Stress) -> Bool {
  any at in 0..sounds.size { at >= from and sounds[at].stress == stress }
}

// A rhyme begins at a word's last main stress, or at a secondary one after it. So "birthday" rhymes
// with both "earthday" and "day". A word with no main stress has just one ending, from the last of
// its strongest vowels, or from its start if it has no vowel.
spec fn can_begin_rhyme(sounds: [Sound], at: Int) -> Bool {
  has_main = has_stress(sounds, 0, :primary)
  is_weak = not has_main and not has_stress(sounds, 0, :secondary)
  0 <= at < sounds.size and match sounds[at].stress {
    some(:primary) => not has_stress(sounds, at + 1, :primary)
    some(:secondary) => not has_stress(sounds, at + 1, :primary)
      and (has_main or not has_stress(sounds, at + 1, :secondary))
    some(:unstressed) => is_weak and not has_stress(sounds, at + 1, :unstressed)
    none => is_weak and not has_stress(sounds, 0, :unstressed) and at == 0
  }
}

pub spec fn is_ending(ending: [Text], pronunciation: Pronunciation) -> Bool {
  start = pronunciation.sounds.size - ending.size
  can_begin_rhyme(pronunciation.sounds, start)
    and ending == pronunciation.sounds[start..].map(sound => sound.name)
}

pub fn endings(pronunciation: Pronunciation) -> List<Ending> {
  // It finds every ending and nothing else, and each word has at least one.
  claim every ending: Ending { result.has(ending) == is_ending(ending, pronunciation) }
  claim not result.is_empty()

  sounds = pronunciation.sounds
  start = sounds.find_last_where(sound => sound.stress == :primary)
    else sounds.find_last_where(sound => sound.stress == :secondary)
    else sounds.find_last_where(sound => sound.stress == :unstressed)
    else 0

  // This ties the rule for where a rhyme begins to the test in the loop.
  prove every at in 0..sounds.size {
    can_begin_rhyme(sounds, at) == (at == start or (at > start and sounds[at].stress == :secondary))
  }

  var found = List<Ending>()
  for at in start..sounds.size {
    invariant every ending: Ending {
      found.has(ending) == (is_ending(ending, pronunciation) and sounds.size - ending.size < at)
    }

    if at == start or sounds[at].stress == :secondary {
      found.push(sounds[at..].map(sound => sound.name))
    }
  }

  found
}

// A reading with the endings of its last word. It has none if that word is unknown.
pub data Candidate { reading: Reading, endings: List<Ending> }

pub spec fn has_its_endings(candidate: Candidate, line: [Word]) -> Bool {
  match candidate.reading.last_word(line) {
    some(last) => candidate.endings.size > 0
      and every ending: Ending { candidate.endings.has(ending) == is_ending(ending, last) }
    none => candidate.endings.size == 0 and not ends_in_known_word(line)
  }
}

pub spec fn ends_in_known_word(line: [Word]) -> Bool {
  line.last() is some(last) and last.entry.listed().size > 0
}

pub spec fn are_candidates(found: [Candidate], line: [Word], pattern: Pattern) -> Bool {
  found.size > 0
    and (every candidate in found { has_its_endings(candidate, line) })
    and (every candidate in found {
      (candidate.reading.form is not none) == readings.is_known(line)
    })
    and readings.is_cheapest_first(found.map(each => each.reading))
    and if readings.is_known(line) {
      readings.are_best(found.map(each => each.reading), line, pattern)
    }
}

// Returns the readings that suit the rhythm best, cheapest first, and then by their forms. Hundreds
// of forms may tie, so of those that a rhyme can't tell apart, only the first is kept.
pub fn candidates(line: [Word], pattern: Pattern) -> List<Candidate> {
  claim are_candidates(result, line, pattern)

  best = readings.best(line, pattern)
  spec all = best
  kept = readings.cheapest_for_each_end(best)
  prove if readings.is_known(line) { readings.are_best(kept, line, pattern) } by {
    readings.still_best(kept, all, line, pattern)
  }

  var found = List<Candidate>()
  for reading in take kept { found.push(with_endings(reading, line)) }
  found
}

fn with_endings(take reading: Reading, line: [Word]) -> Candidate {
  claim result.reading == reading and has_its_endings(result, line)

  if line.last() is some(last) and not last.entry.is_unknown() {
    Candidate {
      endings: endings(last.entry.pronunciation(reading.choices[line.size - 1])),
      reading,
    }
  } else {
    Candidate { reading, endings: [] }
  }
}

// What a rhyme's lines are held to. It has a last beat only if they must end alike.
pub data LineEnd { ending: Ending, last_beat: Beat? }

pub spec fn LineEnd.is_kept_by(self, last_word: Pronunciation, form: Form?) -> Bool {
  is_ending(@ending, last_word)
    and if @last_beat is some(beat) and form is some(beats) { beats.last() == beat }
}

// A line that has no form suits either beat.
pub fn LineEnd.allows(self, form: Form?) -> Bool {
  @last_beat is none or form is none or form?.last() == @last_beat
}

pub fn Candidate.keeps(self, end: LineEnd) -> Bool {
  @endings.has(end.ending) and end.allows(@reading.form)
}

// A line, one of its candidates, and one of that candidate's endings.
type Position = (Int, Int, Int)

// How many lines can keep an end, what that costs beyond their cheapest readings, and where it's
// first kept.
type Support {
  lines: Int = 0,
  cost: Cost = Cost {},
  first: Position,
  first_with_form: Position? = none,
}

fn Support.add(edit self, reading: Reading, cheapest: Reading, position: Position) {
  @lines += 1
  @cost = @cost.plus(reading.cost.minus(cheapest.cost))
  if @first_with_form is none and reading.form is not none { @first_with_form = position }
}

fn Support.order(self) -> (Int, Cost, Position, Position) {
  (-@lines, @cost, @first, @first_with_form else @first)
}

// Returns the end that the most lines can share, given each line's candidates. A tie goes to the
// cheaper end, and then to the earlier line's. If that line has no form, it leaves the two beats
// tied, and the first line that has one decides.
pub fn best_end(lines: [List<Candidate>], must_end_alike: Bool) -> LineEnd? {
  claim if result is some(end) { (end.last_beat is not none) == must_end_alike }

  last_beats: List<Beat?> = if must_end_alike { [:weak, :strong] } else { [none] }
  var supports = Map<LineEnd, Support>()
  for at, line in lines { add_support(edit supports, at, line, last_beats) }

  supports.entry_list().min_by(entry => entry.value.order())?.key
}

// Counts the line once toward each end that it can keep, by its first candidate that does.
fn add_support(
  edit supports: Map<LineEnd, Support>,
  line_at: Int,
  line: [Candidate],
  last_beats: [Beat?],
) {
  claim every end: LineEnd {
    if supports.has(end) { (old supports).has(end) or last_beats.has(end.last_beat) }
  }

  var counted = Set<LineEnd>()
  for candidate_at, candidate in line {
    for ending_at, ending in candidate.endings {
      for last_beat in last_beats {
        end = LineEnd { ending: copy ending, last_beat }
        if not end.allows(candidate.reading.form) or not counted.add(end) { continue }
        position = (line_at, candidate_at, ending_at)
        supports.get_or_insert(end, Support { first: position })
          .add(candidate.reading, line[0].reading, position)
      }
    }
  }
}
