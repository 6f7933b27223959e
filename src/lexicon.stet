// The merged word list.
import ./pronunciations { Pronunciation }
import ./shapes { Shape, shape_of }

pub type Source = house | dictionary

// The ways to say one word. A word that has none is unknown.
pub type Entry {
  pub readonly house: List<Pronunciation> = [],
  pub readonly dictionary: List<Pronunciation> = [],
}
  claim @house.all_distinct(each => each)
  claim @dictionary.all_distinct(each => each)
  claim every each in @dictionary { not @house.has(each) }

pub fn Entry.new() -> Entry { Entry {} }

pub fn Entry.size(self) -> Int { @house.size + @dictionary.size }

pub fn Entry.is_unknown(self) -> Bool { @house.is_empty() and @dictionary.is_empty() }

// Returns the pronunciations in order of priority.
pub fn Entry.pronunciations(self) -> List<Pronunciation> {
  claim result == @house + @dictionary
  claim result.all_distinct(each => each)

  @house + @dictionary
}

// A choice is a position among the word's pronunciations. Choice 0 is its first way.
pub fn Entry.pronunciation(self, choice: Int) -> read Pronunciation {
  if choice < @house.size { @house[choice] } else { @dictionary[choice - @house.size] }
}

pub fn Entry.is_from_house(self, choice: Int) -> Bool { choice < @house.size }

pub spec fn Entry.listed(self) -> [Pronunciation] { @house + @dictionary }

pub spec fn Entry.has(self, pronunciation: Pronunciation) -> Bool {
  @house.has(pronunciation) or @dictionary.has(pronunciation)
}

// A pronunciation that's in both lists counts as the house's, whichever is read first.
fn Entry.add(edit self, take pronunciation: Pronunciation, source: Source) {
  claim every each: Pronunciation {
    @has(each) == ((old self).has(each) or each == pronunciation)
  }

  claim every each: Pronunciation {
    @house.has(each) == ((old @house).has(each) or (each == pronunciation and source == :house))
  }

  if @house.has(pronunciation) { return }
  match source {
    :house => {
      @dictionary.retain(each => each != pronunciation)
      @house.push(pronunciation)
    }
    :dictionary => @dictionary.push_unique(pronunciation)
  }
}

pub spec fn Entry.is_union_of(self, first: Entry, second: Entry) -> Bool {
  every each: Pronunciation {
    @has(each) == (first.has(each) or second.has(each))
      and @house.has(each) == (first.house.has(each) or second.house.has(each))
  }
}

pub fn Entry.add_all(edit self, other: Entry) {
  claim @is_union_of(old self, other)

  for each in other.house { @add(each, :house) }
  for each in other.dictionary { @add(each, :dictionary) }
}

// One line of a word list.
pub data Record { key: Text, pronunciation: Pronunciation }

// The keys come from `spelling.key`.
pub type Lexicon { entries: Map<Text, Entry>, pub readonly shapes: List<Shape> }
  // A search for listed words need only try spellings of these shapes.
  claim every key, _ in @entries { @shapes.has(shape_of(key)) }

pub fn Lexicon.new() -> Lexicon {
  claim every key: Text { result.entry(key).is_unknown() }

  Lexicon { entries: Map(), shapes: [] }
}

pub fn Lexicon.entry(self, key: Str) -> Entry {
  claim result.listed() == @listed(key)

  @entries.get(key) else Entry.new()
}

// Unlike `entry`, this copies nothing.
pub fn Lexicon.knows(self, key: Str) -> Bool {
  claim result == not @entry(key).is_unknown()

  @entries.get(key) is some(entry) and not entry.is_unknown()
}

pub spec fn Lexicon.listed(self, key: Str) -> [Pronunciation] {
  if @entries.get(key) is some(entry) { entry.listed() } else { [] }
}

pub fn Lexicon.sorted_keys(self) -> List<Text> {
  claim result.all_distinct(key => key)
  claim every key: Text { @entry(key).is_unknown() or result.has(key) }

  @entries.keys().sorted()
}

pub fn Lexicon.add(edit self, key: Str, take pronunciation: Pronunciation, source: Source) {
  // The word gains this pronunciation and no other, and loses none.
  claim every each: Pronunciation {
    @entry(key).has(each) == ((old self).entry(key).has(each) or each == pronunciation)
  }

  // Its house pronunciations are just those that the house has given.
  claim every each: Pronunciation {
    @entry(key).house.has(each)
      == ((old self).entry(key).house.has(each) or (each == pronunciation and source == :house))
  }

  claim every other: Text { other == key or @entry(other) == (old self).entry(other) }

  @shapes.push_unique(shape_of(key))
  @entries.get_or_insert(key, Entry.new()).add(pronunciation, source)
}

pub spec fn Lexicon.has(self, record: Record) -> Bool {
  @entry(record.key).has(record.pronunciation)
}

pub spec fn Lexicon.has_from_house(self, record: Record) -> Bool {
  @entry(record.key).house.has(record.pronunciation)
}

pub fn Lexicon.merge(edit self, take records: List<Record>, source: Source) {
  // It gains these records and no others, and loses none.
  claim every each: Record { @has(each) == ((old self).has(each) or records.has(each)) }

  // Just those that the house has given count as the house's.
  claim every each: Record {
    @has_from_house(each)
      == ((old self).has_from_house(each) or (source == :house and records.has(each)))
  }

  for record in take records { @add(record.key, take record.pronunciation, source) }
}
