// Why the search finds the best solution. Each cell of a row is no dearer than any way to say the
// words so far, and its cost pays for the way that's traced back from it.
part of search

// Claims range over this, since a proof's lists have no size limit and a plain List does.
pub spec data Choices { list: List<Int> }

// Each word has one of its options, from the start of the line.
pub spec fn are_offered(choices: [Int], offers: [Offer]) -> Bool {
  choices.size <= offers.size and every at, choice in choices { 0 <= choice < offers[at].size }
}

spec fn Option.phrase(self) -> Phrase {
  Phrase { syllables: @syllables, unfavored: if @is_favored { 0 } else { 1 } }
}

spec fn Option.phrase_up_to(self, end: Int) -> Phrase {
  require 0 <= end <= @syllables.size

  Phrase { ..@phrase(), syllables: @syllables[..end] }
}

spec fn word_phrase(offer: Offer, choice: Int) -> Phrase {
  if offer.get(choice) is some(option) {
    option.phrase()
  } else {
    Phrase { syllables: [], unfavored: 0 }
  }
}

// What some choices stand for, from the start of the line.
pub spec fn phrase_of(choices: [Int], offers: [Offer]) -> Phrase {
  if choices.size == 0 or choices.size > offers.size {
    return Phrase { syllables: [], unfavored: 0 }
  }

  last = choices.size - 1
  joined(phrase_of(choices[..last], offers), word_phrase(offers[last], choices[last]))
}

pub spec fn stumbles_in(choices: [Int], offers: [Offer], beats: [Beat]) -> Int {
  rhythm.fewest_stumbles(phrase_of(choices, offers).syllables, beats)
}

pub spec fn unfavored_in(choices: [Int], offers: [Offer]) -> Int {
  phrase_of(choices, offers).unfavored
}

spec fn ends_in(choices: [Int], choice: Int, offers: [Offer]) -> Bool {
  choices.size == offers.size and are_offered(choices, offers) and choices.last() == choice
}

spec fn is_as_cheap(cost: Cost, choices: [Int], offers: [Offer], beats: [Beat]) -> Bool {
  cost.is_at_most(stumbles_in(choices, offers, beats), unfavored_in(choices, offers))
}

// The solution says the whole line, and has the cost that it says it has. No other with this choice
// for the last word is cheaper.
pub spec fn is_best_ending_in(
  solution: Solution,
  choice: Int,
  offers: [Offer],
  beats: [Beat],
) -> Bool {
  ends_in(solution.choices, choice, offers)
    and solution.cost.stumbles == stumbles_in(solution.choices, offers, beats)
    and solution.cost.unfavored == unfavored_in(solution.choices, offers)
    and every other: Choices {
      if ends_in(other.list, choice, offers) {
        is_as_cheap(solution.cost, other.list, offers, beats)
      }
    }
}

spec fn joined(first: Phrase, second: Phrase) -> Phrase {
  Phrase {
    syllables: first.syllables + second.syllables,
    unfavored: first.unfavored + second.unfavored,
  }
}

spec fn stays_cheap(row: [Cell], before: [Cell], word: Phrase, beats: [Beat]) -> Bool {
  every start: Phrase {
    if rhythm.is_no_dearer(before, start, beats) {
      rhythm.is_no_dearer(row, joined(start, word), beats)
    }
  }
}

spec fn adds_word(row: [Cell], before: [Cell], word: Phrase, choice: Int, beats: [Beat]) -> Bool {
  row.size == beats.size + 1
    and (every at, cell in row {
      cell.choice == choice and rhythm.pays_for(cell, at, before, word, beats)
    })
    and stays_cheap(row, before, word, beats)
}

spec fn is_row_for(row: [Cell], before: [Cell], offer: Offer, choice: Int, beats: [Beat]) -> Bool {
  adds_word(row, before, word_phrase(offer, choice), choice, beats)
}

proof fn add_syllable(
  next: [Cell],
  row: [Cell],
  before: [Cell],
  word: Phrase,
  syllable: Syllable,
  choice: Int,
  beats: [Beat],
) {
  require rhythm.follows(next, row, syllable, beats) and adds_word(row, before, word, choice, beats)
  claim adds_word(
    next,
    before,
    Phrase { ..word, syllables: word.syllables + [syllable] },
    choice,
    beats,
  )

  longer = Phrase { ..word, syllables: word.syllables + [syllable] }

  prove every start: Phrase {
    if rhythm.is_no_dearer(before, start, beats) {
      rhythm.is_no_dearer(next, joined(start, longer), beats)
    }
  } by {
    // What holds for one more syllable of a line holds for any start to it.
    rhythm.stays_no_dearer(next, row, joined(start, word), syllable, beats)
  }
}

spec fn is_cheapest(row: [Cell], rivals: [List<Cell>]) -> Bool {
  rivals.size > 0 and row.size == rivals[0].size and every at, cell in row {
    (any rival in rivals { rival.get(at) == cell }) and every rival in rivals {
      at < rival.size and cell.cost.is_at_most(rival[at].cost.stumbles, rival[at].cost.unfavored)
    }
  }
}

spec fn is_chosen_cell(cell: Cell, end: Int, before: [Cell], offer: Offer, beats: [Beat]) -> Bool {
  0 <= cell.choice < offer.size
    and rhythm.pays_for(cell, end, before, word_phrase(offer, cell.choice), beats)
}

spec fn is_word_row(row: [Cell], before: [Cell], offer: Offer, beats: [Beat]) -> Bool {
  row.size == beats.size + 1
    and (every at, cell in row { is_chosen_cell(cell, at, before, offer, beats) })
    and every choice in 0..offer.size {
      stays_cheap(row, before, word_phrase(offer, choice), beats)
    }
}

proof fn cheapest_is_word_row(
  row: [Cell],
  rivals: [List<Cell>],
  before: [Cell],
  offer: Offer,
  beats: [Beat],
) {
  require rivals.size == offer.size and is_cheapest(row, rivals)
  require every choice, rival in rivals { is_row_for(rival, before, offer, choice, beats) }
  claim is_word_row(row, before, offer, beats)
}

spec fn are_rows(rows: [List<Cell>], offers: [Offer], beats: [Beat]) -> Bool {
  0 < rows.size <= offers.size
    and rhythm.is_first_row(rows[0], beats)
    and every at in 0..rows.size - 1 { is_word_row(rows[at + 1], rows[at], offers[at], beats) }
}

spec fn traced(cell: Cell, rows: [List<Cell>]) -> [Int] {
  claim result.size == rows.size

  row = rows.last() else return []
  traced(row.get(cell.first_beat) else cell, rows[..rows.size - 1]) + [cell.choice]
}

proof fn row_is_no_dearer(rows: [List<Cell>], offers: [Offer], beats: [Beat], choices: [Int]) {
  require are_rows(rows, offers, beats)
    and choices.size < rows.size
    and are_offered(choices, offers)
  claim rhythm.is_no_dearer(rows[choices.size], phrase_of(choices, offers), beats)
  decreases choices.size

  if choices.size > 0 {
    last = choices.size - 1
    row_is_no_dearer(rows, offers, beats, choices[..last])
  }
}

proof fn cell_pays_for_trace(
  cell: Cell,
  end: Int,
  count: Int,
  rows: [List<Cell>],
  offers: [Offer],
  beats: [Beat],
) {
  require are_rows(rows, offers, beats) and 0 < count <= rows.size
  require is_chosen_cell(cell, end, rows[count - 1], offers[count - 1], beats)
  claim are_offered(traced(cell, rows[..count]), offers)
  claim cell.cost.stumbles >= stumbles_in(traced(cell, rows[..count]), offers, beats[..end])
  claim cell.cost.unfavored == unfavored_in(traced(cell, rows[..count]), offers)
  decreases count

  last = count - 1
  earlier = rows[last][cell.first_beat]
  choices = traced(cell, rows[..count])
  if last > 0 {
    cell_pays_for_trace(earlier, cell.first_beat, last, rows, offers, beats)
  }

  rhythm.parts_add_up(
    phrase_of(choices[..last], offers).syllables,
    word_phrase(offers[last], cell.choice).syllables,
    beats,
    cell.first_beat,
    end,
  )
}

proof fn end_is_no_dearer(
  row: [Cell],
  choice: Int,
  rows: [List<Cell>],
  offers: [Offer],
  beats: [Beat],
  choices: [Int],
) {
  require are_rows(rows, offers, beats) and rows.size == offers.size
  require is_row_for(row, rows[offers.size - 1], offers[offers.size - 1], choice, beats)
  require ends_in(choices, choice, offers)
  claim is_as_cheap(row[beats.size].cost, choices, offers, beats)

  row_is_no_dearer(rows, offers, beats, choices[..offers.size - 1])
}

proof fn traced_is_best(
  solution: Solution,
  row: [Cell],
  choice: Int,
  rows: [List<Cell>],
  offers: [Offer],
  beats: [Beat],
) {
  require are_rows(rows, offers, beats) and rows.size == offers.size
  require 0 <= choice < offers[offers.size - 1].size
  require is_row_for(row, rows[offers.size - 1], offers[offers.size - 1], choice, beats)
  require solution.choices == traced(row[beats.size], rows)
    and solution.cost == row[beats.size].cost
  claim is_best_ending_in(solution, choice, offers, beats)

  cell_pays_for_trace(row[beats.size], beats.size, rows.size, rows, offers, beats)
  prove every other: Choices {
    if ends_in(other.list, choice, offers) { is_as_cheap(solution.cost, other.list, offers, beats) }
  } by {
    end_is_no_dearer(row, choice, rows, offers, beats, other.list)
  }
}

// If the other choices are favored wherever these are, they only tie by being favored nowhere else.
pub proof fn favor_adds_up(other: [Int], choices: [Int], offers: [Offer]) {
  require other.size == choices.size and are_offered(other, offers) and are_offered(choices, offers)
  require every at, choice in choices {
    if offers[at][choice].is_favored { offers[at][other[at]].is_favored }
  }

  claim unfavored_in(other, offers) <= unfavored_in(choices, offers)
  claim if unfavored_in(other, offers) == unfavored_in(choices, offers) {
    every at, choice in choices {
      offers[at][choice].is_favored == offers[at][other[at]].is_favored
    }
  }

  decreases choices.size

  if choices.size > 0 {
    favor_adds_up(other[..choices.size - 1], choices[..choices.size - 1], offers)
  }
}
