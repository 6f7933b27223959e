// Why a second search, on two ways to say each word, leaves no small word with a needless note.
part of small_words

pub spec fn is_small_before_last(line: [Word], at: Int) -> Bool {
  0 <= at < line.size - 1
    and every each in line[at].entry.listed() { rhythm.syllables_of(each).size == 1 }
}

// The other way is this one, except that some small words before the last are said their first way.
pub spec fn only_adds_first_ways(
  other: [Pronunciation],
  way: [Pronunciation],
  line: [Word],
) -> Bool {
  other.size == line.size and way.size == line.size and every at in 0..line.size {
    other[at] == way[at]
      or (is_small_before_last(line, at) and line[at].entry.listed().first() == other[at])
  }
}

// No more of its small words could be said their first way, alone or together, without adding a
// stumble.
pub spec fn prefers_first_ways(way: [Pronunciation], line: [Word], form: Form) -> Bool {
  every other: Way {
    if only_adds_first_ways(other.words, way, line) and other.words != way {
      stumbles_in(other.words, form) > stumbles_in(way, form)
    }
  }
}

// Only small words have changed, at no cost in stumbles or to the house, and no more of them could.
pub spec fn is_with_first_ways(
  way: [Pronunciation],
  was: [Pronunciation],
  line: [Word],
  form: Form,
) -> Bool {
  only_adds_first_ways(way, was, line)
    and stumbles_in(way, form) <= stumbles_in(was, form)
    and from_dictionary(way, line) <= from_dictionary(was, line)
    and prefers_first_ways(way, line, form)
}

spec fn is_either(offer: Offer, wanted: Pronunciation, was: Pronunciation) -> Bool {
  offer.size == (if was == wanted { 1 } else { 2 }) and every choice, option in offer {
    option.syllables == rhythm.syllables_of(if choice == 0 { wanted } else { was })
      and option.is_favored == (choice == 0)
  }
}

spec fn are_either(offers: [Offer], wanted: [Pronunciation], was: [Pronunciation]) -> Bool {
  offers.size == wanted.size
    and offers.size == was.size
    and every at, offer in offers { is_either(offer, wanted[at], was[at]) }
}

// The search's choices for a way that takes each word from one of those two.
spec fn choices_for(way: [Pronunciation], wanted: [Pronunciation]) -> Choices {
  Choices { list: range_list(0, way.size).map(at => if wanted.get(at) == way[at] { 0 } else { 1 }) }
}

spec fn is_all_first(wanted: [Pronunciation], was: [Pronunciation], line: [Word]) -> Bool {
  wanted.size == line.size and was.size == line.size and every at in 0..line.size {
    if is_small_before_last(line, at) {
      line[at].entry.listed().first() == wanted[at]
    } else {
      wanted[at] == was[at]
    }
  }
}

proof fn house_gains(other: [Pronunciation], way: [Pronunciation], line: [Word]) {
  require other.size == way.size and way.size <= line.size
  require every at in 0..way.size {
    if line[at].entry.house.has(way[at]) { line[at].entry.house.has(other[at]) }
  }

  claim from_dictionary(other, line) <= from_dictionary(way, line)
  decreases way.size

  if way.size > 0 {
    house_gains(other[..way.size - 1], way[..way.size - 1], line)
  }
}

// A way that takes each word from `wanted` or from `was` is on offer, so the search does no worse.
proof fn does_no_worse(
  found: Solution,
  offers: [Offer],
  way: [Pronunciation],
  wanted: [Pronunciation],
  was: [Pronunciation],
  form: Form,
) {
  require are_either(offers, wanted, was) and search.is_best_ending_in(found, 0, offers, form)
  require way.size == offers.size and way.last() == wanted.last()
  require every at, said in way { said == wanted[at] or said == was[at] }
  claim search.are_offered(choices_for(way, wanted).list, offers)
  claim found.cost.is_at_most(
    stumbles_in(way, form),
    search.unfavored_in(choices_for(way, wanted).list, offers),
  )

  readings.same_syllables(choices_for(way, wanted).list, offers, way)
}

proof fn search_gives_first_ways(
  found: Solution,
  offers: [Offer],
  way: [Pronunciation],
  wanted: [Pronunciation],
  was: [Pronunciation],
  line: [Word],
  form: Form,
) {
  require is_all_first(wanted, was, line) and are_either(offers, wanted, was)
  require search.is_best_ending_in(found, 0, offers, form)
  require way.size == line.size and every at, said in way {
    said == if found.choices[at] == 0 { wanted[at] } else { was[at] }
  }

  claim is_with_first_ways(way, was, line, form)

  house_gains(way, was, line)
  readings.same_syllables(found.choices, offers, way)
  prove found.cost.stumbles == stumbles_in(way, form)
  does_no_worse(found, offers, was, wanted, was, form)

  prove every other: Way {
    if only_adds_first_ways(other.words, way, line) and other.words != way {
      stumbles_in(other.words, form) > stumbles_in(way, form)
    }
  } by {
    // The other way is on offer too, and more of it is favored, so it lost on stumbles.
    prove every at in 0..line.size { other.words[at] == way[at] or other.words[at] == wanted[at] }
    does_no_worse(found, offers, other.words, wanted, was, form)
    choices = choices_for(other.words, wanted).list
    search.favor_adds_up(choices, found.choices, offers)
  }
}

spec fn is_unstressed(word: Pronunciation) -> Bool {
  every syllable in rhythm.syllables_of(word) { syllable.stress == :unstressed }
}

// A small word before the last is only ever said another way to gain a stress that its first way
// lacks, which is no help on a weak beat.
pub spec fn only_adds_stress(way: [Pronunciation], line: [Word]) -> Bool {
  every at, said in way {
    if is_small_before_last(line, at)
        and line[at].entry.listed().first() is some(first)
        and said != first {
      is_unstressed(first) and not is_unstressed(said)
    }
  }
}

proof fn first_way_is_as_good(way: [Pronunciation], at: Int, first: Pronunciation, form: Form) {
  require 0 <= at < way.size
  require rhythm.syllables_of(first).size == 1 and rhythm.syllables_of(way[at]).size == 1
  require not is_unstressed(first) or is_unstressed(way[at])
  claim stumbles_in(way[..at] + [first] + way[at + 1..], form) <= stumbles_in(way, form)

  before = way[..at].flat_map(each => rhythm.syllables_of(each))
  after = way[at + 1..].flat_map(each => rhythm.syllables_of(each))
  rhythm.easier_stumbles_less(
    before + rhythm.syllables_of(first) + after,
    before + rhythm.syllables_of(way[at]) + after,
    form,
  )
}

pub proof fn other_ways_add_stress(way: [Pronunciation], line: [Word], form: Form) {
  require readings.is_way(way, line) and prefers_first_ways(way, line, form)
  claim only_adds_stress(way, line)

  prove every at, said in way {
    if is_small_before_last(line, at)
        and line[at].entry.listed().first() is some(first)
        and said != first {
      is_unstressed(first) and not is_unstressed(said)
    }
  } by {
    first = line[at].entry.listed()[0]
    if not is_unstressed(first) or is_unstressed(said) {
      first_way_is_as_good(way, at, first, form)
    }
  }
}
