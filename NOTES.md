# Notes

## Rules that must always hold
1. A word that's in neither list is never given a syllable count. Its line's rhythm isn't judged,
   and I get a blank entry to fill in.
2. A line's rhythm and its rhyme are judged by the same pronunciations and the same form, which its
   pattern allows. Those are the stresses and the form that I'm shown, and a word that's said any
   way but its first has a `say` note.
3. My house pronunciations come before the dictionary's, and win when they fit as well.
4. Merging never lists a pronunciation twice, and never loses or invents one.
5. I'm told of a stumble only if no form and no way of saying the line gives fewer, and a line that
   stumbles is never passed.
6. Lines are passed as rhyming only if they end in the same sounds. Where a pattern can end either
   way, those that have forms must end on the same kind of beat too.
7. A verse has no rhyme asked of it only if its scheme is all `X` and `-`.
8. Every sound that's merged or used in a check is one of the CMU dictionary's 39, and has a stress
   digit just when it's a vowel.
9. Before a line's last word, I'm never told how to say a small word just because it falls on a
   weak beat.
10. A name slot, or a symbol that's read aloud, is never dropped, and the "s" of `'s` is never cut
    off and counted.
11. A word that I've listed with marks is found with or without spaces around the dash, ellipsis,
    comma or slash beside it, within README.md's limits.

## Other rules that a user would notice

### Files
- The first bad line in any file stops the command with its file and number, and nothing is printed.
- Files are UTF-8. A line that isn't is read as Latin-1, and one with a control character is
  refused, even if it's a comment. So lines have to end in LF or CR LF.
- Empty lines don't end a verse. Its number of lines has to be a multiple of its scheme's length,
  and of its number of patterns.
- An alternative that's repeated, as in `(0|0)`, counts each time toward a pattern's 1,000 forms.

### Word lists
- Invisible characters are ignored in a sound, and in a wide gap, which any kind of space counts
  toward.
- An entry is taken for two words if it has a second variant number before the gap, as in
  `take(2) 5`. A small consonant ahead of capitals is taken for a word only if a vowel follows.
- `merge` sorts by word, prints words in lower case and sounds in capitals, and leaves out comments
  and blank entries. It numbers variants afresh, since each list's own order decides.
- A blank house entry doesn't hide the dictionary's pronunciations of that word.

### Words and their marks
- Words are matched without regard to case or the style of apostrophe. Accents count.
- A hyphenated word that isn't listed is read as its parts, each with any marks that it's listed
  with. No other word is worked out from another, not even a plural.
- A listed word's full stop or hyphen at either end is kept only if the house lists the word with
  it, or the word is unknown without it.
- A whole listed word such as "w/o" beats its parts, however long they are, and its own last slash
  or dash may lead straight to the next word, as in "w/love".
- A listed word is never a piece of a longer name slot or number, and a lone comma or slash between
  two digits is part of the number, as in "1,000,000". An entry that's all marks is found as often
  as it fits, but one that's all dots or all hyphens is never a piece of a longer run of them.
- An `'s` stays on whatever it touches, even bare marks, as in `***'s`, unless it's quoted or opens
  a quotation or a bracket.
- A name slot keeps any ending with an apostrophe, as in `____'ll`. It stands apart from a symbol
  that it touches, as in `____&____`, but not from an emoji.
- An unknown word that keeps a bracket keeps the marks within it too, as in `[*Name*]'s`.

### Rhythm
- Each use of a word is chosen separately, so "present the present" can have both stresses.
- An entry with no vowel, such as "hmm", takes no beat, and its stress is shown as `-`. A line with
  no words, such as "...", is read as its pattern's shortest form.
- In a line with an unknown word, the other words are said their first ways. A known last word is
  still chosen for the rhyme, and checked.
- As many small words are said their first ways as can be without adding a stumble. The rest stay as
  they were chosen, and nothing else is chosen again, so no line takes another form to save a note.
- A tie that the house doesn't settle goes to fewer extra or missing syllables, then to fewer
  syllables read against their stress, then to the pronunciations that are listed earlier, and then
  to the form with the earlier alternative at the leftmost brackets where they differ. The first two
  of those also settle which small words are said their first ways.

### Rhyme
- Only a line's last word rhymes, and a word rhymes with itself.
- A rhyme's lines are held to the ending that most of them can share, and the rest are faulted. If
  no two can share one, the first line with a known last word sets it.
- A line's last beat is its form's, even if a stumble leaves that beat without a syllable, and a
  pattern without brackets has one form. Where lines must end alike, the beat and the ending are
  chosen as a pair, by the rule above. If the two beats still tie, the earliest line that has a form
  and can keep at least one of the two pairs decides, by the one that it reads better in.
- A line that can't keep its rhyme is read as if it had none, and gets one fault as it's then said.
  If it lacks the sounds, even where another pronunciation has them on the wrong beat, the note
  names the first line that keeps the rhyme. If only its last beat is wrong, the note names the
  first that keeps the rhyme and has a form.
