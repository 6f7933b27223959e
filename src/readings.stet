// Chooses the pronunciations that best fit a line's beat pattern.
import ./lexicon { Entry }
import ./rhythm { Beat, Cell, Cost }
import ./words { Word }

// One way to say a line. Each choice is a position among a word's alternates, and means nothing for
// an unknown word.
pub data Reading { choices: List<Int>, cost: Cost }

// Returns the best reading for each pronunciation of the last word that gives the fewest stumbles.
// The rhyme may choose any of them without harming the rhythm. There's always at least one.
pub fn best(line: [Word], beats: [Beat]) -> List<Reading> {
  if line.is_empty() or line.any(word => word.entry.is_unknown()) { return unfitted(line) }

  all = fitted(line, beats)
  fewest = all.map(reading => reading.cost.stumbles).min() else panic("a known word can be said")
  all.filter(reading => reading.cost.stumbles == fewest)
}

fn cost_of_choice(entry: Entry, choice: Int) -> Cost {
  Cost { from_dictionary: if choice < entry.house.size { 0 } else { 1 }, rank: choice }
}

// Without a syllable count for every word, there's no telling which beats the others fall on. So
// each takes its first pronunciation, apart from the last, which is left to the rhyme.
fn unfitted(line: [Word]) -> List<Reading> {
  if line.last() is some(last) and not last.entry.is_unknown() {
    return List.filled_by(last.entry.size(), choice => Reading {
      choices: List.filled(line.size - 1, 0) + [choice],
      cost: cost_of_choice(last.entry, choice),
    })
  }

  [Reading { choices: List.filled(line.size, 0), cost: Cost {} }]
}

// Returns the best reading for each pronunciation of the last word.
fn fitted(line: [Word], beats: [Beat]) -> List<Reading> {
  // rows[n] is for the first n words.
  var rows: List<List<Cell>> = [rhythm.first_row(beats)]
  last = line.size - 1
  for at in 0..last {
    rows.push(cheapest(rows_after(line[at].entry, rows[at], beats)))
  }

  rows_after(line[last].entry, rows[last], beats).map(row => trace_back(row[beats.size], rows))
}

// Returns the row that follows `before` for each of the word's pronunciations.
fn rows_after(entry: Entry, before: [Cell], beats: [Beat]) -> List<List<Cell>> {
  var rows = List<List<Cell>>()
  for choice, pronunciation in entry.alternates() {
    var row = List.filled_by(before.size, first_beat => Cell {
      cost: before[first_beat].cost.plus(cost_of_choice(entry, choice)),
      choice,
      first_beat,
    })

    for syllable in rhythm.syllables(pronunciation) { row = rhythm.next_row(row, syllable, beats) }
    rows.push(row)
  }

  rows
}

fn cheapest(rows: [List<Cell>]) -> List<Cell> {
  List.filled_by(rows[0].size, at => {
    rows.map(row => row[at]).min_by(cell => cell.cost) else panic("there's a row")
  })
}

fn trace_back(end: Cell, rows: [List<Cell>]) -> Reading {
  var choices = List<Int>(), cell = end
  for row in reverse rows {
    choices.push(cell.choice)
    cell = row[cell.first_beat]
  }

  Reading { choices: choices.reversed(), cost: end.cost }
}
