# Notes

## Open questions about the spec
- **Should `cat k AE1 T` be accepted?** Sounds may be in any mix of cases, but an entry that has
  been refused is to stay refused. Here the second wins: a first sound that's a consonant and isn't
  in capitals is refused as a second word, if all the others are in capitals and one is a vowel.
  Nothing else catches `vitamin d V AY1 T…` when it's typed with single spaces.

## Rules that must always hold
1. A word that's in neither list is never given a syllable count. Its line's rhythm isn't judged,
   and I get a blank entry to fill in.
2. A word is never said one way for the rhythm and another way for the rhyme.
3. My house pronunciations come before the dictionary's, and win when they fit as well.
4. Merging never lists a pronunciation twice, and never loses or invents one.
5. I'm told of a stumble only if no way of saying the line avoids it, and a line that stumbles is
   never passed.
6. Lines are passed as rhyming only if they end in the same sounds.
7. A verse has no rhyme asked of it only if its scheme is all `X` and `-`.
8. Every sound that's merged or used in a check is one of the CMU dictionary's 39, and has a stress
   digit just when it's a vowel.

## Other rules that a user would notice
- The first bad line in any file stops the command, with its file and number, and nothing is printed.
- Files are UTF-8. A line that isn't is read as Latin-1, and one with a control character is refused,
  even if it's a comment. So lines have to end in LF or CR LF.
- An entry with no vowel, such as "hmm", takes no beat, and its stress is shown as `-`.
- Invisible characters in a sound are ignored, and `merge` prints sounds in capitals.
- Any kind of space counts toward a wide gap, such as a no-break one, and an invisible character
  doesn't split the gap. A second variant number before the gap, as in `take(2) 5`, is refused.
- Variant numbers are only labels. Each list's own order decides, and `merge` numbers them afresh.
- `merge` sorts by word, prints words in lower case, and leaves out comments and blank entries.
- A blank house entry doesn't hide the dictionary's pronunciations of that word.
- Words are matched without regard to case or the style of apostrophe. Accents count.
- An apostrophe at either end of a word is kept if the word is listed with it, and is otherwise
  taken for a quotation mark. Most other marks are kept in the same way, as in "w/" or "Yahoo!".
- A full stop or a hyphen at either end is kept only if the house lists the word with it, or the
  word is unknown without it. It may just be punctuation, so "Sun." can still be said as "sun" is.
- Between two letters, only a space, a dash, an ellipsis, a comma or a slash separates words. Any
  other mark is part of the word, so "friend(s)" is unknown until it's listed.
- A hyphenated word that isn't listed is read as its parts. No other word is worked out from
  another, not even a plural.
- Numbers, emoji and symbols such as `&` are words, and are unknown until they're listed.
- Blank lines don't end a verse. Its number of lines has to be a multiple of its scheme's length,
  and of its number of patterns.
- Each use of a word is chosen separately, so "present the present" can have both stresses.
- If the house doesn't settle a tie, it goes to fewer extra or missing syllables, then to fewer
  syllables read against their stress, and then to the pronunciations that are listed earlier.
- In a line with an unknown word, the other words take their first pronunciations. A known last word
  is still chosen for the rhyme, and checked.
- Only a line's last word rhymes, and a word rhymes with itself.
- A rhyme's lines are held to the ending that most of them can share, and the rest are faulted. If
  no two can share one, the first line with a known last word sets it.
