// Compares a line's syllables with its beat pattern.
import ./pronunciations { Pronunciation, Stress }

part proofs/rhythm

pub table Beat | digit: Str {
  weak         | "0"
  strong       | "1"
}

// A flexible syllable can be read against its stress without sounding wrong.
pub data Syllable { stress: Stress, is_flexible: Bool }

// There's a syllable for each stress digit. Those that can take either beat are a stressed
// one-syllable word, a secondary stress, and an unstressed syllable of a longer word with no stress
// beside it.
pub spec fn syllables_of(pronunciation: Pronunciation) -> [Syllable] {
  stresses = pronunciation.sounds.filter_map(sound => sound.stress)
  range_list(0, stresses.size).map(at => Syllable {
    stress: stresses[at],
    is_flexible: if stresses.size == 1 {
      stresses[at] != :unstressed
    } else {
      stresses[at] == :secondary
        or (stresses[at] == :unstressed
          and (at == 0 or stresses[at - 1] == :unstressed)
          and (at == stresses.size - 1 or stresses[at + 1] == :unstressed))
    },
  })
}

pub fn syllables(pronunciation: Pronunciation) -> List<Syllable> {
  claim result == syllables_of(pronunciation)

  stresses = pronunciation.stresses()
  List.filled_by(stresses.size, at => Syllable {
    stress: stresses[at],
    is_flexible: is_flexible(stresses, at),
  })
}

fn is_flexible(stresses: [Stress], at: Size) -> Bool {
  match stresses[at] {
    :primary => stresses.size == 1
    :secondary => true

    // The end of "happiness" can take a beat, but the end of "happy" can't, and nor can "the".
    :unstressed => {
      nearby = stresses[max(at - 1, 0)..min(at + 2, stresses.size)]
      stresses.size > 1 and nearby.all(stress => stress == :unstressed)
    }
  }
}

type Fit = exact | bent | clash

table fit(stress: Stress, is_flexible: Bool, beat: Beat) -> Fit {
  :unstressed            | _     | :weak   => :exact
  :primary or :secondary | _     | :strong => :exact
  _                      | true  | _       => :bent
  _                      | false | _       => :clash
}

// What's wrong with one way to read a line. Costs are compared field by field, so the later fields
// only break ties.
pub data Cost {
  stumbles: Int = 0,
  unfavored: Int = 0,  // words that aren't said a way that the search was asked to favor
  gaps: Int = 0,       // stumbles that are an extra syllable or a missing beat
  bends: Int = 0,      // flexible syllables that are read against their stress
  rank: Int = 0,       // how far down their lists the pronunciations are
}

pub Cost is Ordered

pub fn Cost.plus(self, other: Cost) -> Cost {
  Cost {
    stumbles: @stumbles + other.stumbles,
    unfavored: @unfavored + other.unfavored,
    gaps: @gaps + other.gaps,
    bends: @bends + other.bends,
    rank: @rank + other.rank,
  }
}

pub fn Cost.minus(self, other: Cost) -> Cost {
  Cost {
    stumbles: @stumbles - other.stumbles,
    unfavored: @unfavored - other.unfavored,
    gaps: @gaps - other.gaps,
    bends: @bends - other.bends,
    rank: @rank - other.rank,
  }
}

const gap_cost = Cost { stumbles: 1, gaps: 1 }

fn cost_on_beat(syllable: Syllable, beat: Beat) -> Cost {
  match fit(syllable.stress, syllable.is_flexible, beat) {
    :exact => Cost {}
    :bent => Cost { bends: 1 }
    :clash => Cost { stumbles: 1 }
  }
}

// This is an edit distance. Item n of a row is the cheapest way to read the syllables so far on the
// first n beats. The caller can note which pronunciation the latest word has, and which beat it
// began on, and those are carried from row to row.
pub data Cell { cost: Cost, choice: Int = 0, first_beat: Int = 0 }

pub fn first_row(beats: [Beat]) -> List<Cell> {
  claim is_first_row(result, beats)

  List.filled_by(beats.size + 1, missing => Cell {
    cost: Cost { stumbles: missing, gaps: missing },
  })
}

fn Cell.plus(self, cost: Cost) -> Cell { Cell { ..self, cost: @cost.plus(cost) } }

pub fn next_row(row: [Cell], syllable: Syllable, beats: [Beat]) -> List<Cell> {
  require row.size == beats.size + 1
  claim follows(result, row, syllable, beats)

  var next: List<Cell> = [row[0].plus(gap_cost)]
  for at, beat in beats {
    invariant next.size == at + 1 and is_gap_after(next[0], row[0])

    on_beat = row[at].plus(cost_on_beat(syllable, beat))
    extra = row[at + 1].plus(gap_cost)
    missing = next[at].plus(gap_cost)
    gap = if extra.cost < missing.cost { extra } else { missing }
    next.push(if gap.cost < on_beat.cost { gap } else { on_beat })
  }

  next
}

// Syllables and beats are counted from 0, through the whole line.
pub type Stumble =
  | clash(syllable: Int, beat: Int)
  | extra(syllable: Int)
  | missing(next_syllable: Int, beat: Int)

pub spec fn suits(syllable: Syllable, beat: Beat) -> Bool {
  syllable.is_flexible or (syllable.stress == :unstressed) == (beat == :weak)
}

pub spec fn fits(line: [Syllable], beats: [Beat]) -> Bool {
  line.size == beats.size and every at in 0..line.size { suits(line[at], beats[at]) }
}

spec fn clashes(syllable: Syllable, beat: Beat) -> Int {
  if suits(syllable, beat) { 0 } else { 1 }
}

// Tries every way to line the syllables up with the beats.
pub spec fn fewest_stumbles(line: [Syllable], beats: [Beat]) -> Int {
  claim result >= 0
  decreases line.size + beats.size

  if line.size == 0 or beats.size == 0 { return line.size + beats.size }
  earlier_line = line[..line.size - 1]
  earlier_beats = beats[..beats.size - 1]
  on_beat = fewest_stumbles(earlier_line, earlier_beats)
    + clashes(line[line.size - 1], beats[beats.size - 1])
  extra = fewest_stumbles(earlier_line, beats) + 1
  missing = fewest_stumbles(line, earlier_beats) + 1
  min(on_beat, min(extra, missing))
}

spec fn is_real(stumble: Stumble, line: [Syllable], beats: [Beat]) -> Bool {
  match stumble {
    :clash(at, beat) =>
      0 <= at < line.size and 0 <= beat < beats.size and not suits(line[at], beats[beat])
    :extra(at) => 0 <= at < line.size
    :missing(next, beat) => 0 <= next <= line.size and 0 <= beat < beats.size
  }
}

// Returns the fewest stumbles that account for the difference, from left to right. A gap that could
// be in several places is put in the last of them.
pub fn stumbles(line: [Syllable], beats: [Beat]) -> List<Stumble> {
  // A line is passed just when it has a suitable syllable for each beat, and no others.
  claim result.is_empty() == fits(line, beats)

  // No way of lining it up has fewer stumbles, and each clash that's reported is a real one.
  claim result.size == fewest_stumbles(line, beats)
  claim every stumble in result { is_real(stumble, line, beats) }

  var rows: List<List<Cell>> = [first_row(beats)]
  for at, syllable in line {
    // Each row follows from the one above, which is all that the lemma below needs.
    invariant every done in 0..at { follows(rows[done + 1], rows[done], line[done], beats) }

    rows.push(next_row(rows[at], syllable, beats))
  }

  proof last_cell_is_fewest(rows, line, beats, line.size, beats.size)
  proof fits_without_stumbles(line, beats)

  // Walk back from the end of the line.
  var found = List<Stumble>(), syllable = line.size, beat = beats.size
  while syllable > 0 or beat > 0 {
    invariant 0 <= syllable <= line.size and 0 <= beat <= beats.size
    invariant found.size + rows[syllable][beat].cost.stumbles == fewest_stumbles(line, beats)
    invariant every stumble in found { is_real(stumble, line, beats) }

    prove if syllable > 0 {
      follows(rows[syllable], rows[syllable - 1], line[syllable - 1], beats)
    }

    cost = rows[syllable][beat].cost
    if beat > 0 and rows[syllable][beat - 1].cost.plus(gap_cost) == cost {
      beat -= 1
      found.push(:missing(syllable, beat))
    } else if rows[syllable - 1][beat].cost.plus(gap_cost) == cost {
      syllable -= 1
      found.push(:extra(syllable))
    } else {
      syllable -= 1
      beat -= 1
      if cost_on_beat(line[syllable], beats[beat]).stumbles > 0 {
        found.push(:clash(syllable, beat))
      }
    }
  }

  found.reversed()
}
