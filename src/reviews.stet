// Judges a verse. The search only hands over its choices, and all that's reported is worked out
// from the one pronunciation that each word is then given.
import ./lexicon { Lexicon }
import ./pronunciations { Pronunciation }
import ./rhymes { Candidate, Ending }
import ./rhythm { Beat, Stumble, Syllable }
import ./verses { RhymeGroup, Verse, VerseLine }
import ./words { Word }

// An unknown word has no pronunciation. An alternate is any but the word's first.
pub data SaidWord { text: Text, pronunciation: Pronunciation?, is_alternate: Bool }

// The ending that a group rhymes on, with the first line and word that have it.
pub data Target { ending: Ending, line_number: Int, word: Text }

pub type Rhyme = not_needed | unchecked | kept(Target) | missed(Target)

// `stumbles` is none if the rhythm can't be judged.
pub type LineReview {
  pub readonly line: VerseLine,
  pub readonly words: List<SaidWord>,
  pub readonly stumbles: List<Stumble>?,
  pub readonly rhyme: Rhyme,
}
  // The same pronunciations give both verdicts.
  claim @stumbles == stumbles_of(@words, @line.beats)
  claim if @rhyme is :kept(target) { ends_in(@words, target.ending) == true }
  claim if @rhyme is :missed(target) { ends_in(@words, target.ending) == false }

  // An unknown word is never counted, so its line has no verdict on its rhythm.
  claim (@stumbles is none) == @words.any(word => word.pronunciation is none)

// A line whose pronunciations are still to be chosen.
type Draft { line: VerseLine, words: List<Word>, candidates: List<Candidate> }

// What a line is asked to rhyme with. It's unknown if fewer than two of its group's lines end in a
// known word.
type Goal = nothing | unknown | rhyme(Target)

pub fn review(verse: Verse, merged: Lexicon) -> List<LineReview> {
  drafts = verse.lines.map(line => {
    found = words.look_up(line.text, merged)
    Draft { line, words: found, candidates: rhymes.candidates(found, line.beats) }
  })

  var goals = Map<RhymeGroup?, Goal>()
  for group, members in drafts.group_by(draft => draft.line.group) {
    goals[group] = if group is none { :nothing } else { goal_of(members) }
  }

  drafts.map(draft => {
    goal = goals[draft.line.group]
    review_line(draft.line, draft.words, draft.choices_for(goal), goal)
  })
}

fn goal_of(group: [Draft]) -> Goal {
  if group.size < 2 { return :nothing }
  if group.count(draft => not draft.candidates[0].endings.is_empty()) < 2 { return :unknown }

  ending = rhymes.best_ending(group.map(draft => draft.candidates))
    else panic("two of the lines have endings")
  first = group.first_where(draft => draft.candidates.any(each => each.endings.has(ending)))
    else panic("the ending came from one of the lines")
  :rhyme(Target {
    ending,
    line_number: first.line.number,
    word: first.words[first.words.size - 1].text,
  })
}

// Returns the cheapest choices that meet the goal, or else the cheapest of all.
fn Draft.choices_for(self, goal: Goal) -> List<Int> {
  at = @candidates.find_where(each => goal is :rhyme(target) and each.endings.has(target.ending))
  @candidates[at else 0].reading.choices
}

fn say(word: Word, choice: Int) -> SaidWord {
  SaidWord {
    text: word.text,
    pronunciation: if word.entry.is_unknown() { none } else { word.entry.alternates()[choice] },
    is_alternate: choice > 0,
  }
}

pub fn SaidWord.syllables(self) -> List<Syllable>? { rhythm.syllables(try @pronunciation) }

fn review_line(line: VerseLine, found: [Word], choices: [Int], goal: Goal) -> LineReview {
  // A known word is said in one of its listed ways, and an unknown word isn't said at all.
  claim result.words.size == found.size
  claim every at, word in found {
    match result.words[at].pronunciation {
      some(said) => word.entry.house.has(said) or word.entry.dictionary.has(said)
      none => word.entry.is_unknown()
    }
  }

  // The rhythm is judged just when every word is known.
  claim (result.stumbles is none) == found.any(word => word.entry.is_unknown())

  said = List.filled_by(found.size, at => say(found[at], choices[at]))
  LineReview {
    line,
    words: said,
    stumbles: stumbles_of(said, line.beats),
    rhyme: rhyme_of(said, goal),
  }
}

fn stumbles_of(said: [SaidWord], beats: [Beat]) -> List<Stumble>? {
  claim (result is none) == said.any(word => word.pronunciation is none)

  var syllables = List<Syllable>()
  for word in said { syllables += try word.syllables() }
  rhythm.stumbles(syllables, beats)
}

fn rhyme_of(said: [SaidWord], goal: Goal) -> Rhyme {
  match goal {
    :nothing => :not_needed
    :unknown => :unchecked
    :rhyme(target) => match ends_in(said, target.ending) {
      some(true) => :kept(target)
      some(false) => :missed(target)
      none => :unchecked
    }
  }
}

// Returns none if the line doesn't end in a known word.
fn ends_in(said: [SaidWord], ending: Ending) -> Bool? {
  rhymes.endings(try said.last()?.pronunciation).has(ending)
}
