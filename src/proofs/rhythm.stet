// Why the rows of the edit distance hold the fewest stumbles.
part of rhythm

pub spec fn is_first_row(row: [Cell], beats: [Beat]) -> Bool {
  row.size == beats.size + 1
    and every at, cell in row { cell.cost.stumbles == at and cell.cost.unfavored == 0 }
}

// Compares a cost with these counts, leaving out the later tie-breaks.
pub spec fn Cost.is_at_most(self, stumble_count: Int, unfavored: Int) -> Bool {
  @stumbles < stumble_count or (@stumbles == stumble_count and @unfavored <= unfavored)
}

spec fn is_step_after(cell: Cell, before: Cell, added: Int) -> Bool {
  cell.cost.stumbles == before.cost.stumbles + added
    and cell.cost.unfavored == before.cost.unfavored
    and cell.choice == before.choice
    and cell.first_beat == before.first_beat
}

spec fn is_gap_after(cell: Cell, before: Cell) -> Bool {
  is_step_after(cell, before, 1)
    and cell.cost.gaps == before.cost.gaps + 1
    and cell.cost.bends == before.cost.bends
    and cell.cost.rank == before.cost.rank
}

// The cell comes from one of its three neighbors, and neither of the others would be cheaper.
spec fn is_cheapest_step(
  cell: Cell,
  on_beat: Cell,
  extra: Cell,
  missing: Cell,
  clash: Int,
) -> Bool {
  (is_step_after(cell, on_beat, clash) or is_gap_after(cell, extra) or is_gap_after(cell, missing))
    and cell.cost.is_at_most(on_beat.cost.stumbles + clash, on_beat.cost.unfavored)
    and cell.cost.is_at_most(extra.cost.stumbles + 1, extra.cost.unfavored)
    and cell.cost.is_at_most(missing.cost.stumbles + 1, missing.cost.unfavored)
}

pub spec fn follows(next: [Cell], row: [Cell], syllable: Syllable, beats: [Beat]) -> Bool {
  next.size == beats.size + 1
    and row.size == beats.size + 1
    and is_gap_after(next[0], row[0])
    and every at in 0..beats.size {
      is_cheapest_step(next[at + 1], row[at], row[at + 1], next[at], clashes(syllable, beats[at]))
    }
}

proof fn last_cell_is_fewest(
  rows: [List<Cell>],
  line: [Syllable],
  beats: [Beat],
  syllable: Int,
  beat: Int,
) {
  require rows.size == line.size + 1 and is_first_row(rows[0], beats)
  require every at in 0..line.size { follows(rows[at + 1], rows[at], line[at], beats) }
  require 0 <= syllable <= line.size and 0 <= beat <= beats.size
  claim beat < rows[syllable].size
    and rows[syllable][beat].cost.stumbles == fewest_stumbles(line[..syllable], beats[..beat])
  decreases syllable + beat

  if syllable > 0 {
    last_cell_is_fewest(rows, line, beats, syllable - 1, beat)
    if beat > 0 {
      last_cell_is_fewest(rows, line, beats, syllable, beat - 1)
      last_cell_is_fewest(rows, line, beats, syllable - 1, beat - 1)
    }
  }
}

pub proof fn fits_without_stumbles(line: [Syllable], beats: [Beat]) {
  claim fits(line, beats) == (fewest_stumbles(line, beats) == 0)
  decreases line.size

  if line.size > 0 and beats.size > 0 {
    fits_without_stumbles(line[..line.size - 1], beats[..beats.size - 1])
  }
}

// Two parts of a line can each be lined up with their own part of the beats.
pub proof fn parts_add_up(
  first: [Syllable],
  second: [Syllable],
  beats: [Beat],
  split: Int,
  end: Int,
) {
  require 0 <= split <= end <= beats.size
  claim fewest_stumbles(first + second, beats[..end])
    <= fewest_stumbles(first, beats[..split]) + fewest_stumbles(second, beats[split..end])
  decreases second.size + end

  if second.size > 0 {
    earlier = second[..second.size - 1]
    parts_add_up(first, earlier, beats, split, end)
    if split < end { parts_add_up(first, earlier, beats, split, end - 1) }
  }

  if split < end { parts_add_up(first, second, beats, split, end - 1) }
}

// The syllables of some words, and how many of them aren't said a favored way.
pub spec data Phrase { syllables: List<Syllable>, unfavored: Int }

// No cell costs more than it would to say this on its beats.
pub spec fn is_no_dearer(row: [Cell], phrase: Phrase, beats: [Beat]) -> Bool {
  row.size == beats.size + 1 and every at, cell in row {
    cell.cost.is_at_most(fewest_stumbles(phrase.syllables, beats[..at]), phrase.unfavored)
  }
}

pub proof fn stays_no_dearer(
  next: [Cell],
  row: [Cell],
  phrase: Phrase,
  syllable: Syllable,
  beats: [Beat],
) {
  require follows(next, row, syllable, beats) and is_no_dearer(row, phrase, beats)
  claim is_no_dearer(next, Phrase { ..phrase, syllables: phrase.syllables + [syllable] }, beats)
}

// The cell's cost is enough to say this word from the beat that it began on, up to `end`.
pub spec fn pays_for(cell: Cell, end: Int, before: [Cell], word: Phrase, beats: [Beat]) -> Bool {
  0 <= cell.first_beat <= end <= beats.size
    and before.size == beats.size + 1
    and cell.cost.stumbles
      >= before[cell.first_beat].cost.stumbles
        + fewest_stumbles(word.syllables, beats[cell.first_beat..end])
    and cell.cost.unfavored == before[cell.first_beat].cost.unfavored + word.unfavored
}

// A line can't stumble more for having syllables that suit more beats.
pub proof fn easier_stumbles_less(easier: [Syllable], line: [Syllable], beats: [Beat]) {
  require easier.size == line.size
  require every at in 0..line.size { is_as_easy(easier[at], line[at]) }
  claim fewest_stumbles(easier, beats) <= fewest_stumbles(line, beats)
  decreases line.size + beats.size

  if line.size > 0 and beats.size > 0 {
    last = line.size - 1
    easier_stumbles_less(easier[..last], line[..last], beats)
    easier_stumbles_less(easier[..last], line[..last], beats[..beats.size - 1])
    easier_stumbles_less(easier, line, beats[..beats.size - 1])
  }
}

pub spec fn is_as_easy(easier: Syllable, other: Syllable) -> Bool {
  every beat: Beat {
    if suits(other, beat) { suits(easier, beat) }
  }
}
