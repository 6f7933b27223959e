# Notes

## Rules that must always hold
1. A word that's in neither list is never given a syllable count. Its line's rhythm isn't judged,
   and I get a blank entry to fill in.
2. A word is never said one way for the rhythm and another way for the rhyme.
3. My house pronunciations come before the dictionary's, and win when they fit as well.
4. Merging never lists a pronunciation twice, and never loses or invents one.
5. I'm told of a stumble only if no form and no way of saying the line gives fewer, and a line that
   stumbles is never passed.
6. Lines are passed as rhyming only if they end in the same sounds.
7. A verse has no rhyme asked of it only if its scheme is all `X` and `-`.
8. Every sound that's merged or used in a check is one of the CMU dictionary's 39, and has a stress
   digit just when it's a vowel.
9. The form that's shown is one that the pattern allows, and that same form gives both the line's
   stumbles and its last beat for the rhyme.
10. Where a pattern can end either way, lines that have forms are passed as rhyming only if they end
    on the same kind of beat.
11. Before a line's last word, I'm never told how to say a small word just because it falls on a
    weak beat. A small word is one whose pronunciations all have exactly one syllable.
12. The stresses that I'm shown are those that the line was judged by, and a word that's said any
    way but its first has a `say` note.
13. The rule for small words changes nothing in a verse that has none, and doesn't slow it.
14. A name slot, or a symbol that's read aloud, is never dropped, and the "s" of `'s` is never cut
    off and counted.
15. A word that I've listed with marks is found with or without spaces around the dash, ellipsis,
    comma or slash beside it, within README.md's limits.

## Other rules that a user would notice
- The first bad line in any file stops the command, with its file and number, and nothing is printed.
- Files are UTF-8. A line that isn't is read as Latin-1, and one with a control character is refused,
  even if it's a comment. So lines have to end in LF or CR LF.
- An entry with no vowel, such as "hmm", takes no beat, and its stress is shown as `-`.
- Invisible characters in a sound are ignored, and `merge` prints sounds in capitals.
- Any kind of space counts toward a wide gap, such as a no-break one, and an invisible character
  doesn't split the gap. A second variant number before the gap, as in `take(2) 5`, is refused.
- `cat k AE1 T` is refused: a first sound that's a consonant and isn't in capitals is taken for a
  second word, if all the others are in capitals and one is a vowel.
- Variant numbers are only labels. Each list's own order decides, and `merge` numbers them afresh.
- `merge` sorts by word, prints words in lower case, and leaves out comments and blank entries.
- A blank house entry doesn't hide the dictionary's pronunciations of that word.
- Words are matched without regard to case or the style of apostrophe. Accents count.
- An apostrophe at either end of a word is kept if the word is listed with it, and is otherwise
  taken for a quotation mark.
- A full stop or a hyphen at either end is kept only if the house lists the word with it, or the
  word is unknown without it. It may just be punctuation, so "Sun." can still be said as "sun" is.
- Of listed spellings that overlap, a whole word such as "w/o" beats its parts, however long they are.
- A listed word's own last slash or dash may lead straight to the next word, as in "w/love".
- An entry that's all marks is found as many times as it fits. It's never a piece of a longer slot,
  and one that's all dots or all hyphens is never a piece of a longer run of them.
- A lone comma or slash between two digits is part of the number, so a listed "1,000" isn't found in
  "1,000,000".
- An `'s` stays on whatever it touches, even a separator or bare marks, as in `Jr.,'s` and `***'s`.
  It's a word of its own after a space, or if it's quoted or opens a quotation or a bracket.
- A name slot keeps any ending with an apostrophe, as in `____'ll`. It stands apart from a symbol
  that it touches, as in `____&____`, but not from an emoji.
- An unknown word that keeps a bracket keeps the marks within it too, as in `[*Name*]'s`.
- A hyphenated word that isn't listed is read as its parts, each with any marks that it's listed
  with. No other word is worked out from another, not even a plural.
- Blank lines don't end a verse. Its number of lines has to be a multiple of its scheme's length,
  and of its number of patterns.
- Toward a pattern's 1,000 forms, `(0)` counts as two alternatives, and so does `(0|0)`.
- A line with no words, such as "...", is read as its pattern's shortest form.
- Each use of a word is chosen separately, so "present the present" can have both stresses.
- If the house doesn't settle a tie, it goes to fewer extra or missing syllables, then to fewer
  syllables read against their stress, then to the pronunciations that are listed earlier, and then
  to the form with the earlier alternative, at the leftmost brackets where they differ.
- A line's form, its rhyme and its words are chosen with every pronunciation of its small words on
  offer. Only then do those before the last word go back to their first ways, and nothing else is
  chosen again. So a line isn't given another form to save a `say` note.
- If a line's small words can't all go back without adding a stumble, as many as possible do, and
  the rest stay as they were chosen. A tie goes to fewer extra or missing syllables, then to fewer
  read against their stress.
- In a line with an unknown word, the other words take their first pronunciations. A known last word
  is still chosen for the rhyme, and checked.
- Only a line's last word rhymes, and a word rhymes with itself.
- A rhyme's lines are held to the ending that most of them can share, and the rest are faulted. If
  no two can share one, the first line with a known last word sets it.
- Where rhyming lines must end alike, they're held to a pair of an ending and a last beat in the
  same way. If the two beats still tie, the earliest line that has a form and can keep at least one
  of the two pairs decides, by the one that it reads better in.
- A line's last beat is its form's, even if a stumble leaves that beat without a syllable. A pattern
  without brackets has one form. A line with an unknown word has none, and suits either last beat.
- A line that can't keep its rhyme is read as if it had none, and is faulted as it's then said. So
  it's told that it lacks the sounds, even if another pronunciation has them on the wrong beat.
- A note on missing sounds names the first line that keeps the rhyme. One on the wrong last beat
  names the first that keeps it and has a form. A line gets one or the other, as one missed rhyme.
