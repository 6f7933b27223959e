// Why the search's solutions are the best readings, and why they still are once they're thinned.
part of readings

// The pronunciations that some choices stand for, from the start of the line.
pub spec fn way_of(choices: [Int], line: [Word]) -> [Pronunciation] {
  range_list(0, choices.size)
    .map(at => line.get(at)?.entry.listed().get(choices[at]) else pronunciations.placeholder())
}

pub spec fn are_choices(choices: [Int], line: [Word]) -> Bool {
  choices.size <= line.size
    and every at, choice in choices { 0 <= choice < line[at].entry.listed().size }
}

// The reading says the whole line, and has the cost that it says it has.
pub spec fn is_costed(reading: Reading, line: [Word], beats: [Beat]) -> Bool {
  reading.choices.size == line.size
    and are_choices(reading.choices, line)
    and reading.cost.stumbles == stumbles_in(way_of(reading.choices, line), beats)
    and reading.cost.unfavored == from_dictionary(way_of(reading.choices, line), line)
}

pub spec fn Reading.last_word(self, line: [Word]) -> Pronunciation? {
  (try line.last()).entry.listed().get(try @choices.get(line.size - 1))
}

// The reading has fewer stumbles than the way does on this form. Or it has as few, ends in the same
// pronunciation and beat, and says as many words the house's way.
pub spec fn Reading.stands_for(self, way: [Pronunciation], form: Form, line: [Word]) -> Bool {
  @cost.stumbles < stumbles_in(way, form)
    or (@last_word(line) == way.last()
      and @form?.last() == form.last()
      and @cost.is_at_most(stumbles_in(way, form), from_dictionary(way, line)))
}

pub spec fn covers(found: [Reading], line: [Word], form: Form) -> Bool {
  every other: Way {
    if is_way(other.words, line) {
      any reading in found { reading.stands_for(other.words, form, line) }
    }
  }
}

spec fn is_full_offer(offer: Offer, entry: Entry) -> Bool {
  offer.size == entry.listed().size and every choice, option in offer {
    option.syllables == rhythm.syllables_of(entry.listed()[choice])
      and option.is_favored == entry.house.has(entry.listed()[choice])
  }
}

spec fn are_full_offers(offers: [Offer], line: [Word]) -> Bool {
  offers.size == line.size and every at, offer in offers { is_full_offer(offer, line[at].entry) }
}

// The options that are chosen have the syllables of these pronunciations.
pub spec fn are_options_for(choices: [Int], offers: [Offer], way: [Pronunciation]) -> Bool {
  choices.size == way.size
    and search.are_offered(choices, offers)
    and every at, choice in choices { offers[at][choice].syllables == rhythm.syllables_of(way[at]) }
}

pub proof fn same_syllables(choices: [Int], offers: [Offer], way: [Pronunciation]) {
  require are_options_for(choices, offers, way)
  claim search.phrase_of(choices, offers).syllables
    == way.flat_map(each => rhythm.syllables_of(each))
  decreases way.size

  if way.size > 0 {
    same_syllables(choices[..way.size - 1], offers, way[..way.size - 1])
  }
}

// The search counts the same for these choices as the claims do for their pronunciations.
proof fn same_cost(
  choices: [Int],
  offers: [Offer],
  way: [Pronunciation],
  line: [Word],
  form: Form,
) {
  require are_full_offers(offers, line) and choices.size == way.size and are_choices(choices, line)
  require every at, choice in choices { line[at].entry.listed()[choice] == way[at] }
  claim search.stumbles_in(choices, offers, form) == stumbles_in(way, form)
  claim search.unfavored_in(choices, offers) == from_dictionary(way, line)
  decreases way.size

  same_syllables(choices, offers, way)
  if way.size > 0 {
    same_cost(choices[..way.size - 1], offers, way[..way.size - 1], line, form)
  }
}

spec fn choices_of(way: [Pronunciation], line: [Word]) -> [Int] {
  range_list(0, min(way.size, line.size))
    .map(at => line[at].entry.listed().find_where(each => each == way[at]) else 0)
}

proof fn solutions_cover(
  found: [Reading],
  solutions: [Solution],
  offers: [Offer],
  line: [Word],
  form: Form,
) {
  require are_full_offers(offers, line) and line.size > 0
  require found.size == solutions.size and solutions.size == offers[offers.size - 1].size
  require every choice, solution in solutions {
    search.is_best_ending_in(solution, choice, offers, form)
      and found[choice] == Reading { form, choices: solution.choices, cost: solution.cost }
  }

  claim covers(found, line, form)
  claim every reading in found { is_costed(reading, line, form) }

  prove every choice, reading in found { is_costed(reading, line, form) } by {
    prove search.is_best_ending_in(solutions[choice], choice, offers, form)
    same_cost(reading.choices, offers, way_of(reading.choices, line), line, form)
  }

  prove every other: Way {
    if is_way(other.words, line) {
      any reading in found { reading.stands_for(other.words, form, line) }
    }
  } by {
    choices = Choices { list: choices_of(other.words, line) }
    same_cost(choices.list, offers, other.words, line, form)
    last = choices.list[line.size - 1]
    prove search.is_best_ending_in(solutions[last], last, offers, form)
    prove found[last].stands_for(other.words, form, line)
  }
}

pub spec fn Reading.is_of(self, line: [Word], pattern: Pattern) -> Bool {
  @form is some(form) and pattern.forms.has(form) and is_costed(self, line, form)
}

// Each reading is on one of the pattern's forms, and one stands for each way on each form.
pub spec fn cover_pattern(found: [Reading], line: [Word], pattern: Pattern) -> Bool {
  (every reading in found { reading.is_of(line, pattern) })
    and every form in pattern.forms { covers(found, line, form) }
}

pub spec fn are_best(found: [Reading], line: [Word], pattern: Pattern) -> Bool {
  cover_pattern(found, line, pattern)
    and every reading in found { reading.cost.stumbles == found[0].cost.stumbles }
}

// It costs no more than the other, and a rhyme can't tell them apart.
spec fn Reading.replaces(self, other: Reading) -> Bool {
  @ends_like(other) and @cost.is_at_most(other.cost.stumbles, other.cost.unfavored)
}

// Each reading that's dropped has more stumbles than one that's kept, or is replaced by one.
pub spec fn is_thinned(kept: [Reading], all: [Reading]) -> Bool {
  (every reading in kept { all.has(reading) }) and every other in all {
    any reading in kept {
      reading.cost.stumbles < other.cost.stumbles or reading.replaces(other)
    }
  }
}

pub spec fn is_cheapest_first(found: [Reading]) -> Bool {
  every later in 0..found.size {
    every at in 0..later {
      found[at].cost.is_at_most(found[later].cost.stumbles, found[later].cost.unfavored)
    }
  }
}

pub proof fn still_best(kept: [Reading], all: [Reading], line: [Word], pattern: Pattern) {
  require is_thinned(kept, all) and cover_pattern(all, line, pattern)
  require every reading in kept { reading.cost.stumbles == kept[0].cost.stumbles }
  claim are_best(kept, line, pattern)
}
