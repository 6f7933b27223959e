// Why the search finds the best reading. Each cell of a row is no dearer than any way to say the
// words so far, and its cost pays for the way that's traced back from it.
part of readings

spec fn word_phrase(entry: Entry, choice: Int) -> Phrase {
  Phrase {
    syllables: if entry.listed().get(choice) is some(said) {
      rhythm.syllables_of(said)
    } else {
      []
    },
    from_dictionary: if choice < entry.house.size { 0 } else { 1 },
  }
}

spec fn way_phrase(way: [Pronunciation], line: [Word]) -> Phrase {
  Phrase {
    syllables: way.flat_map(each => rhythm.syllables_of(each)),
    from_dictionary: from_dictionary(way, line),
  }
}

spec fn joined(first: Phrase, second: Phrase) -> Phrase {
  Phrase {
    syllables: first.syllables + second.syllables,
    from_dictionary: first.from_dictionary + second.from_dictionary,
  }
}

spec fn stays_cheap(row: [Cell], before: [Cell], word: Phrase, beats: [Beat]) -> Bool {
  every start: Phrase {
    if rhythm.is_no_dearer(before, start, beats) {
      rhythm.is_no_dearer(row, joined(start, word), beats)
    }
  }
}

spec fn adds_word(row: [Cell], before: [Cell], word: Phrase, choice: Int, beats: [Beat]) -> Bool {
  row.size == beats.size + 1
    and (every at, cell in row {
      cell.choice == choice and rhythm.pays_for(cell, at, before, word, beats)
    })
    and stays_cheap(row, before, word, beats)
}

spec fn is_row_for(row: [Cell], before: [Cell], entry: Entry, choice: Int, beats: [Beat]) -> Bool {
  adds_word(row, before, word_phrase(entry, choice), choice, beats)
}

proof fn add_syllable(
  next: [Cell],
  row: [Cell],
  before: [Cell],
  word: Phrase,
  syllable: Syllable,
  choice: Int,
  beats: [Beat],
) {
  require rhythm.follows(next, row, syllable, beats) and adds_word(row, before, word, choice, beats)
  claim adds_word(
    next,
    before,
    Phrase { ..word, syllables: word.syllables + [syllable] },
    choice,
    beats,
  )

  longer = Phrase { ..word, syllables: word.syllables + [syllable] }

  prove every start: Phrase {
    if rhythm.is_no_dearer(before, start, beats) {
      rhythm.is_no_dearer(next, joined(start, longer), beats)
    }
  } by {
    // What holds for one more syllable of a line holds for any start to it.
    rhythm.stays_no_dearer(next, row, joined(start, word), syllable, beats)
  }
}

spec fn is_cheapest(row: [Cell], options: [List<Cell>]) -> Bool {
  options.size > 0 and row.size == options[0].size and every at, cell in row {
    (any option in options { option.get(at) == cell }) and every option in options {
      at < option.size
        and cell.cost.is_at_most(option[at].cost.stumbles, option[at].cost.from_dictionary)
    }
  }
}

spec fn is_chosen_cell(cell: Cell, end: Int, before: [Cell], entry: Entry, beats: [Beat]) -> Bool {
  0 <= cell.choice < entry.listed().size
    and rhythm.pays_for(cell, end, before, word_phrase(entry, cell.choice), beats)
}

spec fn is_word_row(row: [Cell], before: [Cell], entry: Entry, beats: [Beat]) -> Bool {
  row.size == beats.size + 1
    and (every at, cell in row { is_chosen_cell(cell, at, before, entry, beats) })
    and every choice in 0..entry.listed().size {
      stays_cheap(row, before, word_phrase(entry, choice), beats)
    }
}

proof fn cheapest_is_word_row(
  row: [Cell],
  options: [List<Cell>],
  before: [Cell],
  entry: Entry,
  beats: [Beat],
) {
  require options.size == entry.listed().size and is_cheapest(row, options)
  require every choice, option in options { is_row_for(option, before, entry, choice, beats) }
  claim is_word_row(row, before, entry, beats)
}

spec fn are_rows(rows: [List<Cell>], line: [Word], beats: [Beat]) -> Bool {
  0 < rows.size <= line.size
    and rhythm.is_first_row(rows[0], beats)
    and every at in 0..rows.size - 1 { is_word_row(rows[at + 1], rows[at], line[at].entry, beats) }
}

spec fn traced(cell: Cell, rows: [List<Cell>]) -> [Int] {
  claim result.size == rows.size

  row = rows.last() else return []
  traced(row.get(cell.first_beat) else cell, rows[..rows.size - 1]) + [cell.choice]
}

// The pronunciations that some choices stand for, from the start of the line.
pub spec fn way_of(choices: [Int], line: [Word]) -> [Pronunciation] {
  range_list(0, choices.size)
    .map(at => line.get(at)?.entry.listed().get(choices[at]) else pronunciations.placeholder())
}

pub spec fn are_choices(choices: [Int], line: [Word]) -> Bool {
  choices.size <= line.size
    and every at, choice in choices { 0 <= choice < line[at].entry.listed().size }
}

proof fn one_more_word(way: [Pronunciation], line: [Word], choice: Int) {
  require 0 < way.size <= line.size
  require line[way.size - 1].entry.listed().get(choice) == way[way.size - 1]
  claim way_phrase(way, line)
    == joined(way_phrase(way[..way.size - 1], line), word_phrase(line[way.size - 1].entry, choice))
}

proof fn row_is_no_dearer(rows: [List<Cell>], line: [Word], beats: [Beat], way: [Pronunciation]) {
  require are_rows(rows, line, beats) and way.size < rows.size
  require every at in 0..way.size { line[at].entry.has(way[at]) }
  claim rhythm.is_no_dearer(rows[way.size], way_phrase(way, line), beats)
  decreases way.size

  if way.size > 0 {
    last = way.size - 1
    row_is_no_dearer(rows, line, beats, way[..last])
    choice = line[last].entry.listed().find_where(each => each == way[last]) else 0
    one_more_word(way, line, choice)
  }
}

proof fn cell_pays_for_trace(
  cell: Cell,
  end: Int,
  count: Int,
  rows: [List<Cell>],
  line: [Word],
  beats: [Beat],
) {
  require are_rows(rows, line, beats) and 0 < count <= rows.size
  require is_chosen_cell(cell, end, rows[count - 1], line[count - 1].entry, beats)
  claim are_choices(traced(cell, rows[..count]), line)
  claim cell.cost.stumbles >= stumbles_in(way_of(traced(cell, rows[..count]), line), beats[..end])
  claim cell.cost.from_dictionary
    == from_dictionary(way_of(traced(cell, rows[..count]), line), line)
  decreases count

  last = count - 1
  earlier = rows[last][cell.first_beat]
  choices = traced(cell, rows[..count])
  way = way_of(choices, line)
  prove way[..last] == way_of(traced(earlier, rows[..last]), line)
  if last > 0 {
    cell_pays_for_trace(earlier, cell.first_beat, last, rows, line, beats)
  }

  rhythm.parts_add_up(
    way_phrase(way[..last], line).syllables,
    word_phrase(line[last].entry, cell.choice).syllables,
    beats,
    cell.first_beat,
    end,
  )
}

// The reading says the whole line, and has the cost that it says it has.
pub spec fn is_costed(reading: Reading, line: [Word], beats: [Beat]) -> Bool {
  reading.choices.size == line.size
    and are_choices(reading.choices, line)
    and reading.cost.stumbles == stumbles_in(way_of(reading.choices, line), beats)
    and reading.cost.from_dictionary == from_dictionary(way_of(reading.choices, line), line)
}

// No way that says the last word as the reading does is cheaper.
pub spec fn is_best_ending_in(reading: Reading, choice: Int, line: [Word], beats: [Beat]) -> Bool {
  line.size > 0
    and is_costed(reading, line, beats)
    and reading.choices[line.size - 1] == choice
    and every other: Way {
      if is_way(other.words, line)
          and line[line.size - 1].entry.listed().get(choice) == other.words[line.size - 1] {
        reading.cost.is_at_most(stumbles_in(other.words, beats), from_dictionary(other.words, line))
      }
    }
}

proof fn end_is_no_dearer(
  row: [Cell],
  choice: Int,
  rows: [List<Cell>],
  line: [Word],
  beats: [Beat],
  way: [Pronunciation],
) {
  require are_rows(rows, line, beats) and rows.size == line.size
  require is_row_for(row, rows[line.size - 1], line[line.size - 1].entry, choice, beats)
  require is_way(way, line) and line[line.size - 1].entry.listed().get(choice) == way[line.size - 1]
  claim row[beats.size].cost.is_at_most(stumbles_in(way, beats), from_dictionary(way, line))

  row_is_no_dearer(rows, line, beats, way[..line.size - 1])
}

proof fn traced_is_best(
  reading: Reading,
  row: [Cell],
  choice: Int,
  rows: [List<Cell>],
  line: [Word],
  beats: [Beat],
) {
  require are_rows(rows, line, beats) and rows.size == line.size
  require 0 <= choice < line[line.size - 1].entry.listed().size
  require is_row_for(row, rows[line.size - 1], line[line.size - 1].entry, choice, beats)
  require reading.choices == traced(row[beats.size], rows) and reading.cost == row[beats.size].cost
  claim is_best_ending_in(reading, choice, line, beats)

  cell_pays_for_trace(row[beats.size], beats.size, rows.size, rows, line, beats)
  prove reading.choices[line.size - 1] == choice
  prove every other: Way {
    if is_way(other.words, line)
        and line[line.size - 1].entry.listed().get(choice) == other.words[line.size - 1] {
      reading.cost.is_at_most(stumbles_in(other.words, beats), from_dictionary(other.words, line))
    }
  } by {
    end_is_no_dearer(row, choice, rows, line, beats, other.words)
  }
}

pub spec fn Reading.last_word(self, line: [Word]) -> Pronunciation? {
  (try line.last()).entry.listed().get(try @choices.get(line.size - 1))
}

// The reading has fewer stumbles than the way does on this form. Or it has as few, ends in the same
// pronunciation and beat, and says as many words the house's way.
pub spec fn Reading.stands_for(self, way: [Pronunciation], form: Form, line: [Word]) -> Bool {
  @cost.stumbles < stumbles_in(way, form)
    or (@last_word(line) == way.last()
      and @form?.last() == form.last()
      and @cost.is_at_most(stumbles_in(way, form), from_dictionary(way, line)))
}

pub spec fn covers(found: [Reading], line: [Word], form: Form) -> Bool {
  every other: Way {
    if is_way(other.words, line) {
      any reading in found { reading.stands_for(other.words, form, line) }
    }
  }
}

pub spec fn Reading.is_of(self, line: [Word], pattern: Pattern) -> Bool {
  @form is some(form) and pattern.forms.has(form) and is_costed(self, line, form)
}

// Each reading is on one of the pattern's forms, and one stands for each way on each form.
pub spec fn cover_pattern(found: [Reading], line: [Word], pattern: Pattern) -> Bool {
  (every reading in found { reading.is_of(line, pattern) })
    and every form in pattern.forms { covers(found, line, form) }
}

pub spec fn are_best(found: [Reading], line: [Word], pattern: Pattern) -> Bool {
  cover_pattern(found, line, pattern)
    and every reading in found { reading.cost.stumbles == found[0].cost.stumbles }
}

// It costs no more than the other, and a rhyme can't tell them apart.
spec fn Reading.replaces(self, other: Reading) -> Bool {
  @ends_like(other) and @cost.is_at_most(other.cost.stumbles, other.cost.from_dictionary)
}

// Each reading that's dropped has more stumbles than one that's kept, or is replaced by one.
pub spec fn is_thinned(kept: [Reading], all: [Reading]) -> Bool {
  (every reading in kept { all.has(reading) }) and every other in all {
    any reading in kept {
      reading.cost.stumbles < other.cost.stumbles or reading.replaces(other)
    }
  }
}

pub spec fn is_cheapest_first(found: [Reading]) -> Bool {
  every later in 0..found.size {
    every at in 0..later {
      found[at].cost.is_at_most(found[later].cost.stumbles, found[later].cost.from_dictionary)
    }
  }
}

pub proof fn still_best(kept: [Reading], all: [Reading], line: [Word], pattern: Pattern) {
  require is_thinned(kept, all) and cover_pattern(all, line, pattern)
  require every reading in kept { reading.cost.stumbles == kept[0].cost.stumbles }
  claim are_best(kept, line, pattern)
}
