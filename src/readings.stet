// Chooses the form of a line's beat pattern, and the pronunciations, that fit each other best.
import ./lexicon { Entry }
import ./patterns { Form, Pattern }
import ./pronunciations { Pronunciation }
import ./rhythm { Beat, Cost }
import ./search { Choices, Offer, Option, Solution }
import ./words { Word }

part proofs/readings

// One way to say a line. Each choice is a position among a word's pronunciations, and means nothing
// for an unknown word. A line that has one has no form.
pub data Reading { form: Form?, choices: List<Int>, cost: Cost }

fn Reading.ends_like(self, other: Reading) -> Bool {
  @choices.last() == other.choices.last() and @form?.last() == other.form?.last()
}

pub spec fn is_known(line: [Word]) -> Bool {
  every word in line { word.entry.listed().size > 0 }
}

// Claims range over this, since a proof's lists have no size limit and a plain List does.
pub spec data Way { words: List<Pronunciation> }

// A way to say a line gives each word one of its listed pronunciations.
pub spec fn is_way(way: [Pronunciation], line: [Word]) -> Bool {
  way.size == line.size and every at in 0..line.size { line[at].entry.has(way[at]) }
}

pub spec fn stumbles_in(way: [Pronunciation], beats: [Beat]) -> Int {
  rhythm.fewest_stumbles(way.flat_map(each => rhythm.syllables_of(each)), beats)
}

// Counts the words that aren't said the house's way.
pub spec fn from_dictionary(way: [Pronunciation], line: [Word]) -> Int {
  if way.size == 0 or way.size > line.size { return 0 }
  last = way.size - 1
  from_dictionary(way[..last], line) + if line[last].entry.house.has(way[last]) { 0 } else { 1 }
}

// Of the best readings for each form and each pronunciation of the last word, in that order,
// returns those with the fewest stumbles. The rhyme may choose any of them without harming the
// rhythm.
pub fn best(line: [Word], pattern: Pattern) -> List<Reading> {
  claim result.size > 0
  claim if is_known(line) { are_best(result, line, pattern) }
  claim every reading in result { (reading.form is not none) == is_known(line) }

  if line.any(word => word.entry.is_unknown()) { return unfitted(line) }

  var all = read_on_each(line, pattern)
  spec tried = all
  fewest = all.map(reading => reading.cost.stumbles).min() else panic("a known word can be said")
  all.retain(reading => reading.cost.stumbles == fewest)
  proof still_best(all, tried, line, pattern)
  all
}

// Sorts the readings by cost, and keeps only the first of those that end alike.
pub fn cheapest_for_each_end(take all: List<Reading>) -> List<Reading> {
  claim is_cheapest_first(result) and is_thinned(result, old all)

  all.sort_by(reading => reading.cost)
  spec sorted = all

  var kept = List<Reading>()
  for at, reading in take all {
    invariant is_cheapest_first(kept) and is_thinned(kept, sorted[..at])

    if not kept.any(each => each.ends_like(reading)) { kept.push(reading) }
  }

  kept
}

// Without a syllable count for every word, there's no telling which beats the others fall on. So
// each takes its first pronunciation, apart from the last, which is left to the rhyme.
fn unfitted(line: [Word]) -> List<Reading> {
  if line.last() is some(last) and not last.entry.is_unknown() {
    return List.filled_by(last.entry.size(), choice => Reading {
      form: none,
      choices: List.filled(line.size - 1, 0) + [choice],
      cost: search.cost_of_choice(choice, last.entry.is_from_house(choice)),
    })
  }

  [Reading { form: none, choices: List.filled(line.size, 0), cost: Cost {} }]
}

fn read_on_each(line: [Word], pattern: Pattern) -> List<Reading> {
  proved require is_known(line)
  claim result.size > 0 and cover_pattern(result, line, pattern)

  offers = line.map(word => offer_all(word.entry))
  var all = List<Reading>()
  for form in pattern.forms { all += read_on(line, offers, form) }

  all
}

// Offers the search every pronunciation in order, and favors the house's.
fn offer_all(entry: Entry) -> Offer {
  claim is_full_offer(result, entry)

  List.filled_by(entry.size(), choice => Option {
    syllables: rhythm.syllables(entry.pronunciation(choice)),
    is_favored: entry.is_from_house(choice),
  })
}

// Returns the best reading for each pronunciation of the last word. A line with no words misses
// every beat.
fn read_on(line: [Word], offers: [Offer], form: Form) -> List<Reading> {
  proved require is_known(line) and are_full_offers(offers, line)
  claim result.size > 0 and covers(result, line, form)
  claim every reading in result { reading.form == form and is_costed(reading, line, form) }

  if line.is_empty() {
    return [Reading { form, choices: [], cost: rhythm.first_row(form)[form.size].cost }]
  }

  solutions = search.solve(offers, form)
  found = solutions.map(each => Reading { form, choices: each.choices, cost: each.cost })
  proof solutions_cover(found, solutions, offers, line, form)
  found
}
