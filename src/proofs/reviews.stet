// Why the candidate that's chosen for a line is the best way to say it, and why the lines of
// a rhyme are all held to one ending and last beat.
part of reviews

spec fn is_verdict(rhyme: Rhyme, said: [SaidWord], form: Form?, goal: Goal) -> Bool {
  match goal {
    :nothing => rhyme == :not_needed
    :unknown => rhyme == :unchecked
    :rhyme(target) => match keeps_end(said, form, target.end) {
      some(true) => rhyme == :kept(target)
      some(false) =>
        rhyme is :missed(missed, miss) and missed == target and miss.is_true_of(said, form, target)
      none => rhyme == :unchecked
    }
  }
}

spec fn is_said_as(said: [SaidWord], way: [Pronunciation]) -> Bool {
  said.size == way.size and every at, word in said { word.pronunciation == way[at] }
}

proof fn every_word_is_said(said: [SaidWord], way: [Pronunciation]) {
  require is_said_as(said, way)
  claim way_in(said) == way
  decreases said.size

  if said.size > 0 {
    last = said.size - 1
    every_word_is_said(said[..last], way[..last])
  }
}

proof fn candidate_is_as_good(
  draft: Draft,
  goal: Goal,
  chosen: Int,
  reviewed: LineReview,
  way: Way,
  beats: Form,
) {
  require chosen == draft.best_for(goal)
  require reviewed.line == draft.line and says(reviewed.words, draft.words)
  require if reviewed.form is some(form) {
    was = readings.way_of(draft.candidates[chosen].reading.choices, draft.words)
    small_words.is_with_first_ways(way_in(reviewed.words), was, draft.words, form)
      and reviewed.last_word() == was.last()
  }

  require is_verdict(reviewed.rhyme, reviewed.words, reviewed.form, goal)
    and readings.is_way(way.words, draft.words)
  require reviewed.form == draft.candidates[chosen].reading.form
  require draft.line.pattern.forms.has(beats)
  claim reviewed.is_as_good_as(way.words, beats, draft.words)

  line = draft.words
  other = way.words
  found = draft.candidates.map(each => each.reading)
  reading = draft.candidates[chosen].reading
  prove readings.are_best(found, line, draft.line.pattern)
  prove reading.is_of(line, draft.line.pattern)

  prove readings.covers(found, line, beats)
  rival = found.find_where(each => each.stands_for(other, beats, line)) else 0
  prove found[rival].cost.stumbles == reading.cost.stumbles
  if line.size > 0 and reading.cost.stumbles == readings.stumbles_in(other, beats) {
    // The candidates are cheapest first, so a rival that comes later is no better for the house.
    prove if chosen <= rival {
      reading.cost.unfavored <= readings.from_dictionary(other, line)
    }

    if goal is :rhyme(target) { prove reviewed.last_word() == reading.last_word(line) }
  }
}

proof fn review_is_best(draft: Draft, goal: Goal, choices: [Int], reviewed: LineReview) {
  require reviewed.line == draft.line and says(reviewed.words, draft.words)
  require reviewed.form == draft.candidates[draft.best_for(goal)].reading.form
  require is_verdict(reviewed.rhyme, reviewed.words, reviewed.form, goal)
  require if reviewed.form is some(form) {
    way = readings.way_of(choices, draft.words)
    was = readings.way_of(draft.candidates[draft.best_for(goal)].reading.choices, draft.words)
    is_said_as(reviewed.words, way) and small_words.is_with_first_ways(way, was, draft.words, form)
  }

  claim reviewed.is_best(draft.words) and reviewed.prefers_first_ways(draft.words)

  if reviewed.form is some(form) {
    every_word_is_said(reviewed.words, readings.way_of(choices, draft.words))
    small_words.other_ways_add_stress(way_in(reviewed.words), draft.words, form)
  }

  prove every form in draft.line.pattern.forms {
    every other: Way {
      if readings.is_way(other.words, draft.words) {
        reviewed.is_as_good_as(other.words, form, draft.words)
      }
    }
  } by {
    candidate_is_as_good(draft, goal, draft.best_for(goal), reviewed, other, form)
  }
}

spec fn known_endings(drafts: [Draft]) -> Int {
  drafts.count(draft => rhymes.ends_in_known_word(draft.words))
}

spec fn is_goal_for(goal: Goal, group: RhymeGroup?, drafts: [Draft]) -> Bool {
  if group is none { return goal == :nothing }
  (goal is :rhyme(_)) == (known_endings(drafts.filter(draft => draft.line.group == group)) >= 2)
}

spec fn Goal.has_beat_just_if(self, must_end_alike: Bool) -> Bool {
  if self is :rhyme(target) { (target.end.last_beat is not none) == must_end_alike }
}

proof fn two_make_a_rhyme(drafts: [Draft], a: Int, b: Int) {
  require 0 <= b < a < drafts.size and drafts[a].line.group == drafts[b].line.group
  require rhymes.ends_in_known_word(drafts[a].words) and rhymes.ends_in_known_word(drafts[b].words)
  claim known_endings(drafts.filter(draft => draft.line.group == drafts[a].line.group)) >= 2
}

spec fn are_checked_together(a: LineReview, b: LineReview) -> Bool {
  a.target() is not none
    and a.target() == b.target()
    and if a.rhyme is not :missed(_, _) and b.rhyme is not :missed(_, _) {
      share_an_ending(a, b)
        and (a.target()?.end.last_beat is none or not end_on_different_beats(a, b))
    }
}

proof fn same_goal(a: LineReview, b: LineReview, goal: Goal) {
  require should_rhyme(a, b) and goal is :rhyme(_)
  require is_verdict(a.rhyme, a.words, a.form, goal) and is_verdict(b.rhyme, b.words, b.form, goal)
  claim are_checked_together(a, b)
}

proof fn rhymes_are_checked_together(
  reviewed: [LineReview],
  drafts: [Draft],
  goals: Map<RhymeGroup?, Goal>,
) {
  require every group, goal in goals { is_goal_for(goal, group, drafts) }
  require reviewed.size == drafts.size and every at, each in reviewed {
    each.line == drafts[at].line
      and says(each.words, drafts[at].words)
      and goals.get(drafts[at].line.group) is some(goal)
      and is_verdict(each.rhyme, each.words, each.form, goal)
  }

  claim every a in 0..reviewed.size {
    every b in 0..a {
      if should_rhyme(reviewed[a], reviewed[b]) { are_checked_together(reviewed[a], reviewed[b]) }
    }
  } by {
    two_make_a_rhyme(drafts, a, b)
    prove goals.get(drafts[a].line.group) is some(goal)
      and is_goal_for(goal, drafts[a].line.group, drafts)

    // Two lines that keep one goal share its ending, and its last beat if it has one.
    same_goal(reviewed[a], reviewed[b], goals[drafts[a].line.group])
  }
}
