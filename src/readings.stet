// Chooses the form of a line's beat pattern, and the pronunciations, that fit each other best.
import ./lexicon { Entry }
import ./patterns { Form, Pattern }
import ./pronunciations { Pronunciation }
import ./rhythm { Beat, Cell, Cost, Phrase, Syllable }
import ./words { Word }

part proofs/readings

// One way to say a line. Each choice is a position among a word's pronunciations, and means nothing
// for an unknown word. A line that has one has no form.
pub data Reading { form: Form?, choices: List<Int>, cost: Cost }

fn Reading.ends_like(self, other: Reading) -> Bool {
  @choices.last() == other.choices.last() and @form?.last() == other.form?.last()
}

pub spec fn is_known(line: [Word]) -> Bool {
  every word in line { word.entry.listed().size > 0 }
}

// Claims range over this, since a proof's lists have no size limit and a plain List does.
pub spec data Way { words: List<Pronunciation> }

// A way to say a line gives each word one of its listed pronunciations.
pub spec fn is_way(way: [Pronunciation], line: [Word]) -> Bool {
  way.size == line.size and every at in 0..line.size { line[at].entry.has(way[at]) }
}

pub spec fn stumbles_in(way: [Pronunciation], beats: [Beat]) -> Int {
  rhythm.fewest_stumbles(way.flat_map(each => rhythm.syllables_of(each)), beats)
}

// Counts the words that aren't said the house's way.
pub spec fn from_dictionary(way: [Pronunciation], line: [Word]) -> Int {
  if way.size == 0 or way.size > line.size { return 0 }
  last = way.size - 1
  from_dictionary(way[..last], line) + if line[last].entry.house.has(way[last]) { 0 } else { 1 }
}

// Of the best readings for each form and each pronunciation of the last word, in that order,
// returns those with the fewest stumbles. The rhyme may choose any of them without harming the
// rhythm.
pub fn best(line: [Word], pattern: Pattern) -> List<Reading> {
  claim result.size > 0
  claim if is_known(line) { are_best(result, line, pattern) }
  claim every reading in result { (reading.form is not none) == is_known(line) }

  if line.any(word => word.entry.is_unknown()) { return unfitted(line) }

  var all = read_on_each(line, pattern)
  spec tried = all
  fewest = all.map(reading => reading.cost.stumbles).min() else panic("a known word can be said")
  all.retain(reading => reading.cost.stumbles == fewest)
  proof still_best(all, tried, line, pattern)
  all
}

// Sorts the readings by cost, and keeps only the first of those that end alike.
pub fn cheapest_for_each_end(take all: List<Reading>) -> List<Reading> {
  claim is_cheapest_first(result) and is_thinned(result, old all)

  all.sort_by(reading => reading.cost)
  spec sorted = all

  var kept = List<Reading>()
  for at, reading in take all {
    invariant is_cheapest_first(kept) and is_thinned(kept, sorted[..at])

    if not kept.any(each => each.ends_like(reading)) { kept.push(reading) }
  }

  kept
}

fn cost_of_choice(entry: Entry, choice: Int) -> Cost {
  Cost { from_dictionary: if choice < entry.house.size { 0 } else { 1 }, rank: choice }
}

// Without a syllable count for every word, there's no telling which beats the others fall on. So
// each takes its first pronunciation, apart from the last, which is left to the rhyme.
fn unfitted(line: [Word]) -> List<Reading> {
  if line.last() is some(last) and not last.entry.is_unknown() {
    return List.filled_by(last.entry.size(), choice => Reading {
      form: none,
      choices: List.filled(line.size - 1, 0) + [choice],
      cost: cost_of_choice(last.entry, choice),
    })
  }

  [Reading { form: none, choices: List.filled(line.size, 0), cost: Cost {} }]
}

fn read_on_each(line: [Word], pattern: Pattern) -> List<Reading> {
  proved require is_known(line)
  claim result.size > 0 and cover_pattern(result, line, pattern)

  var all = List<Reading>()
  for form in pattern.forms { all += read_on(line, form) }

  all
}

// A line with no words misses every beat.
fn read_on(line: [Word], form: Form) -> List<Reading> {
  proved require is_known(line)
  claim result.size > 0 and covers(result, line, form)
  claim every reading in result { reading.form == form and is_costed(reading, line, form) }

  if not line.is_empty() { return fitted(line, form) }
  [Reading { form, choices: [], cost: rhythm.first_row(form)[form.size].cost }]
}

// Returns the best reading for each pronunciation of the last word.
pub fn fitted(line: [Word], beats: [Beat]) -> List<Reading> {
  proved require is_known(line) and line.size > 0
  claim result.size == line[line.size - 1].entry.listed().size
  claim every choice, reading in result { is_best_ending_in(reading, choice, line, beats) }

  // rows[n] is for the first n words.
  var rows: List<List<Cell>> = [rhythm.first_row(beats)]
  last = line.size - 1
  for at in 0..last {
    invariant rows.size == at + 1 and are_rows(rows, line, beats)

    options = rows_after(line[at].entry, rows[at], beats)
    row = cheapest(options)
    proof cheapest_is_word_row(row, options, rows[at], line[at].entry, beats)
    rows.push(row)
  }

  options = rows_after(line[last].entry, rows[last], beats)
  found = options.map(row => trace_back(row[beats.size], rows, beats))
  prove every choice, reading in found { is_best_ending_in(reading, choice, line, beats) } by {
    traced_is_best(reading, options[choice], choice, rows, line, beats)
  }

  found
}

// Returns the row that follows `before` for each of the word's pronunciations.
fn rows_after(entry: Entry, before: [Cell], beats: [Beat]) -> List<List<Cell>> {
  proved require before.size == beats.size + 1
  claim result.size == entry.listed().size
  claim every choice, row in result { is_row_for(row, before, entry, choice, beats) }

  var rows = List<List<Cell>>()
  for choice, pronunciation in entry.pronunciations() {
    rows.push(row_after(entry, choice, rhythm.syllables(pronunciation), before, beats))
  }

  rows
}

fn row_after(
  entry: Entry,
  choice: Int,
  syllables: [Syllable],
  before: [Cell],
  beats: [Beat],
) -> List<Cell> {
  proved require before.size == beats.size + 1
  proved require syllables == word_phrase(entry, choice).syllables
  claim is_row_for(result, before, entry, choice, beats)

  var row = List.filled_by(before.size, first_beat => Cell {
    cost: before[first_beat].cost.plus(cost_of_choice(entry, choice)),
    choice,
    first_beat,
  })

  spec whole = word_phrase(entry, choice)
  for at, syllable in syllables {
    invariant adds_word(row, before, Phrase { ..whole, syllables: syllables[..at] }, choice, beats)

    next = rhythm.next_row(row, syllable, beats)
    proof add_syllable(
      next,
      row,
      before,
      Phrase { ..whole, syllables: syllables[..at] },
      syllable,
      choice,
      beats,
    )
    row = next
  }

  row
}

fn cheapest(rows: [List<Cell>]) -> List<Cell> {
  claim is_cheapest(result, rows)

  List.filled_by(rows[0].size, at => {
    rows.map(row => row[at]).min_by(cell => cell.cost) else panic("there's a row")
  })
}

fn trace_back(end: Cell, rows: [List<Cell>], beats: [Beat]) -> Reading {
  claim result.choices == traced(end, rows) and result.cost == end.cost
  claim result.form is some(form) and form == beats

  var choices = List<Int>(), cell = end
  for at, row in reverse rows {
    invariant traced(cell, rows[..at]) + choices.reversed() == traced(end, rows)

    choices.push(cell.choice)
    cell = row[cell.first_beat]
  }

  Reading { form: beats, choices: choices.reversed(), cost: end.cost }
}
