# Reviews

## 2027-01-08, at 7b74125

Four bugs, all in how a line is split into words. None was found in choosing pronunciations, forms
or rhymes, or in merging. Each verse below was given to `check -d dictionary -H house`.

### Bugs, worst first

**1. A mark before `'s` makes the "s" a word, and gives it a syllable.** The dictionary has
`NAME  N EY1 M`, `WHAM  W AE1 M`, `MOM  M AA1 M`, `MOM'S  M AA1 M Z`, `DAY  D EY1` and the letter
`S  EH1 S`.

    @ 101 X
    [Name]'s day
    Wham!'s day
    *Mom*'s day

- Right: exit 1. NOTES.md says that between two letters only a space, a dash, an ellipsis, a comma
  or a slash separates words. So each first word is unknown, and by rule 1 gets a blank entry and no
  count. Read aloud, each line has only two syllables.
- Seen: `Name  s  day` over `1  1  1`, and the others likewise. All three pass, with "0 unknown
  words" and exit 0. At a line's end, `*Mom*'s` also passes as a rhyme for "yes".

**2. A house entry that's spelled with a mark is ignored when a dash or an ellipsis joins it to the
next word.** The dictionary has `YAHOO  Y AA1 HH UW0`, `WE  W IY1` and `SAY  S EY1`. The house has
`Yahoo!  Y AA0 HH UW1`.

    @ 0101 X
    Yahoo!—we say

- Right: `01  1  1` and no stumble, as `Yahoo! — we say` gets. NOTES.md says that a dash separates
  words, that "Yahoo!" keeps its mark if it's listed so, and that the house comes first.
- Seen: the dictionary's `10`, two stumbles and exit 1. It's the same with `--`, `...` and `…`.
  With house entries for them, `w/o—we say` is still read as the letters "w" and "o", and
  `friend(s)—love` still has an unknown word.

**3. A full-width `＆` or `％` is dropped (minor).** The dictionary has `YOU  Y UW1` and `ME  M IY1`.
The verse is `you ＆ me` under `@ 01 X`.

- Right: an unknown word and exit 1, as `you & me` gets. NOTES.md says that such symbols are words.
- Seen: `you  me` passes with exit 0, even if the house lists `＆  AE1 N D`.

**4. The blank entry for "friend(s)" loses its closing bracket (minor).** The verse is `friend(s)`
under `@ 1 X`, and neither list has it.

- Right: the unknown word and its blank entry are `friend(s)`, which is NOTES.md's own example.
- Seen: both are `friend(s`. Filling that entry in does work.

### For the owner to decide

These follow the rules as they're written, but could hurt. Each was seen.

1. **Should an emoji be able to stay out of the rhyme?** A line with `❤` isn't checked until that's
   listed, and the only way to give it no beat is an entry such as `❤ HH`. It's then the last word.
   So under `@ 01 AA`, "love you ❤" and "love me ❤" pass as rhyming.
2. **Should a house abbreviation take over a sentence's last word?** With `Sun.  S AH1 N D EY2` in
   the house list, "We love the sun." passes as a rhyme for "We love the birthday." under
   `@ 0101(0) AA`. There's no `say` note, and only the stresses `12` give it away. Likewise, the
   quoted word in `'cause'` is said as the dictionary's `'CAUSE`, and misses its rhyme with "paws".
3. **Should a note say which use of a word it means?** Rhymed with "need", "I read the card for you
   to read" gets one note, `say "read" as R IY1 D`. It's for the last word only, but both show `1`.
4. **Should a small word keep its note to avoid a stumble?** This is NOTES.md's open question.
   "Happy and with love" under `10101` gets `say "and" as AE1 N D`, though the ticket makes no
   exception. So does "and love you" under `(11|00)1`, where the other form fits with no note.
5. **Should a missed rhyme blame the sounds when the beat is at fault?** Under `@ 1(0) AA`, "need"
   and "we read" give `"read" (R EH1 D) lacks the rhyme IY D`, though `R IY1 D` is listed. The
   writer may change the wrong thing.
6. **Should input that looks cut short be refused?** An empty verse file passes with exit 0. A
   dictionary that stops at `HAPPY  HH AE1 P`, with no line end, gives "happy" one syllable.

README.md's three limits behave as it says, and the owner has already accepted them.

### What was tried

- 48,000 random lines, over 150 pairs of word lists, against a brute-force model written for this
  review. They agreed on the merged list, the fewest stumbles, the stumbles' places, the printed
  stresses and notes, the small words, and how many lines keep each rhyme.
- Quotation marks, dashes, ellipses, abbreviations, emoji and lines with no words, by hand.
- Filling in the blank entries and checking again, for 40,000 random runs of punctuation and for
  most characters below U+1FB00. Only three rare characters stayed unknown, such as `ŉ`. An
  invisible direction mark, such as U+200E, is refused as a control character.
- A verse file and a dictionary cut at every byte, a file named twice, a link, a folder, a missing
  file, a full disk, and the program piped into itself. Nothing panicked.
- Size: a 135,000-word dictionary with 20,000 lines took 0.5 s. A pattern with 1,000 forms took 6 ms
  for each nine-word line. One verse of 200,000 lines took 8 s and 1.8 GB.
