// Judges a verse. The search only hands over its choices, and all that's reported is worked out
// from the one form that each line is then given, and the one pronunciation of each word.
import ./lexicon { Lexicon }
import ./patterns { Form }
import ./pronunciations { Pronunciation }
import ./readings { Way }
import ./rhymes { Candidate, Ending, LineEnd }
import ./rhythm { Beat, Stumble, Syllable }
import ./small_words
import ./verses { RhymeGroup, Verse, VerseLine }
import ./words { Word }

part proofs/reviews

// An unknown word has no pronunciation. An alternate is any but the word's first.
pub data SaidWord { text: Text, pronunciation: Pronunciation?, is_alternate: Bool }

pub data LastWord { text: Text, line_number: Int }

// What a group rhymes on, with the first line that keeps it, and the first such that has a form.
pub data Target { end: LineEnd, first: LastWord, first_with_form: LastWord? }

// Why a line misses its rhyme. It's faulted for its last beat only if it has the sounds.
pub type Miss =
  | wrong_sounds(own: Pronunciation)
  | wrong_beat(own: Beat, wanted: Beat, kept_by: LastWord)

pub type Rhyme = not_needed | unchecked | kept(Target) | missed(Target, Miss)

// `form` and `stumbles` are none if the rhythm can't be judged.
pub type LineReview {
  pub readonly line: VerseLine,
  pub readonly words: List<SaidWord>,
  pub readonly form: Form?,
  pub readonly stumbles: List<Stumble>?,
  pub readonly rhyme: Rhyme,
}
  claim if @form is some(form) { @line.pattern.forms.has(form) }

  // The same form and pronunciations give both verdicts.
  claim @stumbles == stumbles_of(@words, @form)
  claim if @rhyme is :kept(target) { keeps_end(@words, @form, target.end) == true }
  claim if @rhyme is :missed(target, _) { keeps_end(@words, @form, target.end) == false }
  claim if @rhyme is :missed(target, miss) { miss.is_true_of(@words, @form, target) }

  // An unknown word is never counted, so its line has no form, and no verdict on its rhythm.
  claim (@form is none) == (@stumbles is none)
  claim (@stumbles is none) == @words.any(word => word.pronunciation is none)

  // Otherwise it has the fewest stumbles that these pronunciations allow.
  claim if @stumbles is some(found) {
    @form is some(form) and found.size == readings.stumbles_in(way_in(@words), form)
  }

// A line whose form and pronunciations are still to be chosen.
type Draft { line: VerseLine, words: List<Word>, candidates: List<Candidate> }
  claim rhymes.are_candidates(@candidates, @words, @line.pattern)

// What a line is asked to rhyme with. It's unknown if fewer than two of its group's lines end in a
// known word.
type Goal = nothing | unknown | rhyme(Target)

pub fn review(verse: Verse, merged: Lexicon) -> List<LineReview> {
  // Each line is reviewed, and no other form or way to say its words is better.
  claim result.size == verse.lines.size
  claim every at, line in verse.lines {
    found = words.look_up(line.text, merged)
    result[at].line == line and says(result[at].words, found) and result[at].is_best(found)
  }

  // A small word before the last is said its first way, unless that would add a stumble. So it's
  // never said another way for the sake of a weak beat.
  claim every at, line in verse.lines {
    result[at].prefers_first_ways(words.look_up(line.text, merged))
  }

  // Any two lines of a rhyme that end in known words are checked, and against the same ending.
  claim every a in 0..result.size {
    every b in 0..a {
      if should_rhyme(result[a], result[b]) {
        result[a].target() is not none and result[a].target() == result[b].target()
      }
    }
  }

  // So unless one of them is faulted, they end in the same sounds.
  claim every a in 0..result.size {
    every b in 0..a {
      if should_rhyme(result[a], result[b]) {
        result[a].rhyme is :missed(_, _)
          or result[b].rhyme is :missed(_, _)
          or share_an_ending(result[a], result[b])
      }
    }
  }

  // Where a pattern can end either way, one of them is faulted if they end on different beats.
  claim every a in 0..result.size {
    every b in 0..a {
      if should_rhyme(result[a], result[b]) and verse.has_two_last_beats() {
        result[a].rhyme is :missed(_, _)
          or result[b].rhyme is :missed(_, _)
          or not end_on_different_beats(result[a], result[b])
      }
    }
  }

  // In any other verse, no line is held to a last beat.
  claim every line in result {
    if line.target() is some(target) {
      (target.end.last_beat is not none) == verse.has_two_last_beats()
    }
  }

  // A line that needn't rhyme is never faulted for it.
  claim every line in result {
    if line.line.group is none { line.rhyme == :not_needed }
  }

  drafts = verse.lines.map(line => Draft.new(line, merged))
  goals = goals_of(drafts, verse.must_end_alike())
  reviewed = drafts.map(draft => draft.review(goals[draft.line.group]))
  proof rhymes_are_checked_together(reviewed, drafts, goals)
  reviewed
}

fn goals_of(drafts: [Draft], must_end_alike: Bool) -> Map<RhymeGroup?, Goal> {
  claim every group, goal in result { is_goal_for(goal, group, drafts) }
  claim every _, goal in result { goal.has_beat_just_if(must_end_alike) }

  var goals = Map<RhymeGroup?, Goal>()
  for group, members in drafts.group_by(draft => draft.line.group) {
    goals[group] = if group is none { :nothing } else { goal_of(members, must_end_alike) }
  }

  goals
}

fn Draft.new(line: VerseLine, merged: Lexicon) -> Draft {
  found = words.look_up(line.text, merged)
  Draft { line, words: found, candidates: rhymes.candidates(found, line.pattern) }
}

fn goal_of(group: [Draft], must_end_alike: Bool) -> Goal {
  claim (result is :rhyme(_)) == (known_endings(group) >= 2)
  claim result.has_beat_just_if(must_end_alike)

  if group.size < 2 { return :nothing }
  if group.count(draft => draft.ends_in_known_word()) < 2 { return :unknown }

  end = rhymes.best_end(group.map(draft => draft.candidates), must_end_alike)
    else panic("two of the lines have endings")
  first =
    group.first_where(draft => draft.can_keep(end)) else panic("the end came from one of the lines")
  first_with_form = group.first_where(draft => draft.can_keep(end) and draft.has_form())
  :rhyme(Target {
    end,
    first: first.last_word(),
    first_with_form: first_with_form.map(draft => draft.last_word()),
  })
}

fn Draft.ends_in_known_word(self) -> Bool {
  @words.last() is some(last) and not last.entry.is_unknown()
}

fn Draft.can_keep(self, end: LineEnd) -> Bool { @candidates.any(each => each.keeps(end)) }

fn Draft.has_form(self) -> Bool { @candidates[0].reading.form is not none }

fn Draft.last_word(self) -> LastWord {
  LastWord { text: @words[@words.size - 1].text, line_number: @line.number }
}

// Returns the position of the cheapest candidate that meets the goal, or else the cheapest of all.
fn Draft.best_for(self, goal: Goal) -> Int {
  @candidates.find_where(each => goal is :rhyme(target) and each.keeps(target.end)) else 0
}

// Small words get their first ways last, so that they don't change what else is chosen.
fn Draft.review(self, goal: Goal) -> LineReview {
  claim result.line == @line and says(result.words, @words) and result.is_best(@words)
  claim result.prefers_first_ways(@words)
  claim is_verdict(result.rhyme, result.words, result.form, goal)

  reading = @candidates[@best_for(goal)].reading
  choices = small_words.first_way_choices(reading, @words)
  reviewed = review_line(@line, @words, reading.form, choices, goal)
  proof review_is_best(self, goal, choices, reviewed)
  reviewed
}

fn say(word: Word, choice: Int) -> SaidWord {
  SaidWord {
    text: word.text,
    pronunciation: if word.entry.is_unknown() { none } else { word.entry.pronunciation(choice) },
    is_alternate: choice > 0,
  }
}

pub fn SaidWord.syllables(self) -> List<Syllable>? { rhythm.syllables(try @pronunciation) }

fn review_line(
  line: VerseLine,
  found: [Word],
  form: Form?,
  choices: [Int],
  goal: Goal,
) -> LineReview {
  proved require (form is not none) == readings.is_known(found)
  proved require if form is some(beats) { line.pattern.forms.has(beats) }
  claim result.form == form
  claim result.line == line and says(result.words, found)
  claim every at, word in found {
    result.words[at].pronunciation == word.entry.listed().get(choices[at])
  }

  claim is_verdict(result.rhyme, result.words, result.form, goal)

  // The rhythm is judged just when every word is known.
  claim (result.stumbles is none) == found.any(word => word.entry.is_unknown())

  said = List.filled_by(found.size, at => say(found[at], choices[at]))
  stumbles = stumbles_of(said, form)

  // LineReview's claims only know this of a call that has returned.
  prove (stumbles is none) == said.any(word => word.pronunciation is none)
  LineReview { line, words: said, form, stumbles, rhyme: rhyme_of(said, form, goal) }
}

fn stumbles_of(said: [SaidWord], form: Form?) -> List<Stumble>? {
  claim (result is none) == (form is none or said.any(word => word.pronunciation is none))
  claim if result is some(found) {
    form is some(beats) and found.size == readings.stumbles_in(way_in(said), beats)
  }

  var syllables = List<Syllable>()
  for at, word in said {
    invariant syllables == way_in(said[..at]).flat_map(each => rhythm.syllables_of(each))

    syllables += try word.syllables()
  }

  rhythm.stumbles(syllables, try form)
}

fn rhyme_of(said: [SaidWord], form: Form?, goal: Goal) -> Rhyme {
  proved require if form is some(beats) { beats.size > 0 }
  claim is_verdict(result, said, form, goal)

  match goal {
    :nothing => :not_needed
    :unknown => :unchecked
    :rhyme(target) => {
      last = said.last()?.pronunciation else return :unchecked
      if miss_of(last, form, target) is some(miss) { :missed(target, miss) } else { :kept(target) }
    }
  }
}

// Returns none if the line keeps its rhyme. One that has no form suits either last beat.
fn miss_of(last_word: Pronunciation, form: Form?, target: Target) -> Miss? {
  if not rhymes.endings(last_word).has(target.end.ending) { return :wrong_sounds(last_word) }

  (own, wanted) = (try form?.last(), try target.end.last_beat)
  if own == wanted { return none }
  kept_by = target.first_with_form else panic("only a line with a form can outvote this one's beat")
  :wrong_beat(own, wanted, kept_by)
}

// --- The terms that the claims are written in ---

spec fn way_in(said: [SaidWord]) -> [Pronunciation] { said.filter_map(word => word.pronunciation) }

// A known word is said in one of its listed ways, and is marked as an alternate just when that
// isn't its first. An unknown word isn't said at all.
pub spec fn says(said: [SaidWord], found: [Word]) -> Bool {
  said.size == found.size and every at, word in found {
    said[at].text == word.text and match said[at].pronunciation {
      some(pronunciation) => word.entry.has(pronunciation)
        and said[at].is_alternate == (word.entry.listed().first() != pronunciation)
      none => word.entry.listed().size == 0
    }
  }
}

// Returns none if the line doesn't end in a known word.
spec fn keeps_end(said: [SaidWord], form: Form?, end: LineEnd) -> Bool? {
  end.is_kept_by(try said.last()?.pronunciation, form)
}

spec fn Miss.is_true_of(self, said: [SaidWord], form: Form?, target: Target) -> Bool {
  last = said.last()?.pronunciation else return false
  match self {
    :wrong_sounds(own) => own == last and not rhymes.is_ending(target.end.ending, last)
    :wrong_beat(own, wanted, kept_by) => rhymes.is_ending(target.end.ending, last)
      and form?.last() == own
      and target.end.last_beat == wanted
      and target.first_with_form == kept_by
  }
}

// The other way has more stumbles on this form. Or it has as many, and doesn't save a missed rhyme,
// and either loses a kept rhyme or says no more words the house's way.
spec fn LineReview.is_as_good_as(self, other: [Pronunciation], form: Form, found: [Word]) -> Bool {
  reported = @stumbles else return false
  if reported.size != readings.stumbles_in(other, form) {
    return reported.size < readings.stumbles_in(other, form)
  }

  last = other.last() else return true
  if @rhyme is :missed(target, _) and target.end.is_kept_by(last, form) { return false }
  if @rhyme is :kept(target) and not target.end.is_kept_by(last, form) { return true }
  readings.from_dictionary(way_in(@words), found) <= readings.from_dictionary(other, found)
}

spec fn LineReview.is_best(self, found: [Word]) -> Bool {
  every form in @line.pattern.forms {
    every other: Way {
      if readings.is_way(other.words, found) { @is_as_good_as(other.words, form, found) }
    }
  }
}

spec fn LineReview.prefers_first_ways(self, found: [Word]) -> Bool {
  if @form is some(form) {
    small_words.prefers_first_ways(way_in(@words), found, form)
      and small_words.only_adds_stress(way_in(@words), found)
  }
}

spec fn LineReview.last_word(self) -> Pronunciation? { @words.last()?.pronunciation }

spec fn LineReview.target(self) -> Target? {
  match @rhyme {
    :kept(target) | :missed(target, _) => target
    :not_needed | :unchecked => none
  }
}

spec fn should_rhyme(a: LineReview, b: LineReview) -> Bool {
  a.line.group is not none
    and a.line.group == b.line.group
    and a.last_word() is not none
    and b.last_word() is not none
}

spec fn share_an_ending(a: LineReview, b: LineReview) -> Bool {
  a.last_word() is some(first) and b.last_word() is some(second) and any ending: Ending {
    rhymes.is_ending(ending, first) and rhymes.is_ending(ending, second)
  }
}

spec fn end_on_different_beats(a: LineReview, b: LineReview) -> Bool {
  a.form is some(first) and b.form is some(second) and first.last() != second.last()
}
