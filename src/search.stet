// Finds the cheapest way to say a line on some beats. Its caller says what the options are for each
// word, and which of them to favor.
import ./rhythm { Beat, Cell, Cost, Phrase, Syllable }

part proofs/search

// One way to say a word. Of solutions that stumble least, the one with most favored options wins.
pub data Option { syllables: List<Syllable>, is_favored: Bool }

// The options for one word.
pub type Offer = List<Option>

// Each choice is a position among a word's options.
pub data Solution { choices: List<Int>, cost: Cost }

pub fn cost_of_choice(choice: Int, is_favored: Bool) -> Cost {
  Cost { unfavored: if is_favored { 0 } else { 1 }, rank: choice }
}

// Returns the best solution for each option of the last word.
pub fn solve(offers: [Offer], beats: [Beat]) -> List<Solution> {
  proved require offers.size > 0
  claim result.size == offers[offers.size - 1].size
  claim every choice, solution in result { is_best_ending_in(solution, choice, offers, beats) }

  // rows[n] is for the first n words.
  var rows: List<List<Cell>> = [rhythm.first_row(beats)]
  last = offers.size - 1
  for at in 0..last {
    invariant rows.size == at + 1 and are_rows(rows, offers, beats)

    rivals = rows_after(offers[at], rows[at], beats)
    row = cheapest(rivals)
    proof cheapest_is_word_row(row, rivals, rows[at], offers[at], beats)
    rows.push(row)
  }

  last_rows = rows_after(offers[last], rows[last], beats)
  found = last_rows.map(row => trace_back(row[beats.size], rows))
  prove every choice, solution in found { is_best_ending_in(solution, choice, offers, beats) } by {
    traced_is_best(solution, last_rows[choice], choice, rows, offers, beats)
  }

  found
}

// Returns the row that follows `before` for each of the word's options.
fn rows_after(offer: Offer, before: [Cell], beats: [Beat]) -> List<List<Cell>> {
  proved require before.size == beats.size + 1
  claim result.size == offer.size
  claim every choice, row in result { is_row_for(row, before, offer, choice, beats) }

  List.filled_by(offer.size, choice => row_after(offer[choice], choice, before, beats))
}

fn row_after(option: Option, choice: Int, before: [Cell], beats: [Beat]) -> List<Cell> {
  proved require before.size == beats.size + 1
  claim adds_word(result, before, option.phrase(), choice, beats)

  var row = List.filled_by(before.size, first_beat => Cell {
    cost: before[first_beat].cost.plus(cost_of_choice(choice, option.is_favored)),
    choice,
    first_beat,
  })

  for at, syllable in option.syllables {
    // The row is for the word's syllables so far.
    invariant adds_word(row, before, option.phrase_up_to(at), choice, beats)

    next = rhythm.next_row(row, syllable, beats)
    proof add_syllable(next, row, before, option.phrase_up_to(at), syllable, choice, beats)
    row = next
  }

  row
}

fn cheapest(rows: [List<Cell>]) -> List<Cell> {
  claim is_cheapest(result, rows)

  List.filled_by(rows[0].size, at => {
    rows.map(row => row[at]).min_by(cell => cell.cost) else panic("there's a row")
  })
}

fn trace_back(end: Cell, rows: [List<Cell>]) -> Solution {
  claim result.choices == traced(end, rows) and result.cost == end.cost

  var choices = List<Int>(), cell = end
  for at, row in reverse rows {
    invariant traced(cell, rows[..at]) + choices.reversed() == traced(end, rows)

    choices.push(cell.choice)
    cell = row[cell.first_beat]
  }

  Solution { choices: choices.reversed(), cost: end.cost }
}
