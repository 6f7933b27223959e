# Reviews

Since these reviews, the ticket "Read the words that I wrote" has mended bugs 1 to 5 and answered
question 7. It made bug 6 a limit in README.md, and settled the other questions as they stood.

## 2027-01-08, at 7b74125

Four bugs, all in how a line is split into words. None was found in choosing pronunciations, forms
or rhymes, or in merging. Each verse below was given to `check -d dictionary -H house`.

### Bugs, worst first

**1. A mark before `'s` makes the "s" a word, and gives it a syllable.** The dictionary has
`NAME  N EY1 M`, `WHAM  W AE1 M`, `MOM  M AA1 M`, `MOM'S  M AA1 M Z`, `DAY  D EY1` and the letter
`S  EH1 S`.

    @ 101 X
    [Name]'s day
    Wham!'s day
    *Mom*'s day

- Right: exit 1. NOTES.md says that between two letters only a space, a dash, an ellipsis, a comma
  or a slash separates words. So each first word is unknown, and by rule 1 gets a blank entry and no
  count. Read aloud, each line has only two syllables.
- Seen: `Name  s  day` over `1  1  1`, and the others likewise. All three pass, with "0 unknown
  words" and exit 0. At a line's end, `*Mom*'s` also passes as a rhyme for "yes".

**2. A house entry that's spelled with a mark is ignored when a dash or an ellipsis joins it to the
next word.** The dictionary has `YAHOO  Y AA1 HH UW0`, `WE  W IY1` and `SAY  S EY1`. The house has
`Yahoo!  Y AA0 HH UW1`.

    @ 0101 X
    Yahoo!—we say

- Right: `01  1  1` and no stumble, as `Yahoo! — we say` gets. NOTES.md says that a dash separates
  words, that "Yahoo!" keeps its mark if it's listed so, and that the house comes first.
- Seen: the dictionary's `10`, two stumbles and exit 1. It's the same with `--`, `...` and `…`.
  With house entries for them, `w/o—we say` is still read as the letters "w" and "o", and
  `friend(s)—love` still has an unknown word.

**3. A full-width `＆` or `％` is dropped (minor).** The dictionary has `YOU  Y UW1` and `ME  M IY1`.
The verse is `you ＆ me` under `@ 01 X`.

- Right: an unknown word and exit 1, as `you & me` gets. NOTES.md says that such symbols are words.
- Seen: `you  me` passes with exit 0, even if the house lists `＆  AE1 N D`.

**4. The blank entry for "friend(s)" loses its closing bracket (minor).** The verse is `friend(s)`
under `@ 1 X`, and neither list has it.

- Right: the unknown word and its blank entry are `friend(s)`, which is NOTES.md's own example.
- Seen: both are `friend(s`. Filling that entry in does work.

### For the owner to decide

These follow the rules as they're written, but could hurt. Each was seen.

1. **Should an emoji be able to stay out of the rhyme?** A line with `❤` isn't checked until that's
   listed, and the only way to give it no beat is an entry such as `❤ HH`. It's then the last word.
   So under `@ 01 AA`, "love you ❤" and "love me ❤" pass as rhyming.
2. **Should a house abbreviation take over a sentence's last word?** With `Sun.  S AH1 N D EY2` in
   the house list, "We love the sun." passes as a rhyme for "We love the birthday." under
   `@ 0101(0) AA`. There's no `say` note, and only the stresses `12` give it away. Likewise, the
   quoted word in `'cause'` is said as the dictionary's `'CAUSE`, and misses its rhyme with "paws".
3. **Should a note say which use of a word it means?** Rhymed with "need", "I read the card for you
   to read" gets one note, `say "read" as R IY1 D`. It's for the last word only, but both show `1`.
4. **Should a small word keep its note to avoid a stumble?** This is NOTES.md's open question.
   "Happy and with love" under `10101` gets `say "and" as AE1 N D`, though the ticket makes no
   exception. So does "and love you" under `(11|00)1`, where the other form fits with no note.
5. **Should a missed rhyme blame the sounds when the beat is at fault?** Under `@ 1(0) AA`, "need"
   and "we read" give `"read" (R EH1 D) lacks the rhyme IY D`, though `R IY1 D` is listed. The
   writer may change the wrong thing.
6. **Should input that looks cut short be refused?** An empty verse file passes with exit 0. A
   dictionary that stops at `HAPPY  HH AE1 P`, with no line end, gives "happy" one syllable.

README.md's three limits behave as it says, and the owner has already accepted them.

### What was tried

- 48,000 random lines, over 150 pairs of word lists, against a brute-force model written for this
  review. They agreed on the merged list, the fewest stumbles, the stumbles' places, the printed
  stresses and notes, the small words, and how many lines keep each rhyme.
- Quotation marks, dashes, ellipses, abbreviations, emoji and lines with no words, by hand.
- Filling in the blank entries and checking again, for 40,000 random runs of punctuation and for
  most characters below U+1FB00. Only three rare characters stayed unknown, such as `ŉ`. An
  invisible direction mark, such as U+200E, is refused as a control character.
- A verse file and a dictionary cut at every byte, a file named twice, a link, a folder, a missing
  file, a full disk, and the program piped into itself. Nothing panicked.
- Size: a 135,000-word dictionary with 20,000 lines took 0.5 s. A pattern with 1,000 forms took 6 ms
  for each nine-word line. One verse of 200,000 lines took 8 s and 1.8 GB.

## 2027-01-08, at a55715f

A second look at the same code, where the review above didn't go. Two more bugs, both of which lose
a listed word's marks. None was found in tie-breaks, carets, the command line or speed. Each verse
below was given to `check -d dictionary -H house`.

### Bugs, worst first

**5. A house entry that's all marks, or ends in two, is accepted but never used.** The dictionary
has `DEAR  D IH1 R`, `WE  W IY1`, `LOVE  L AH1 V` and `YOU  Y UW1`. The house gives the blank for a
name one syllable, with `____  N EY1 M`.

    @ 0101 X
    Dear ____, we love you

- Right: five syllables, one stumble and exit 1. House entries take priority, `merge` prints this
  one, and NOTES.md says that marks are kept if the word is listed with them.
- Seen: `Dear  we  love  you` passes with exit 0. Under `10101`, which it fits, it gets a stumble.
- Likewise, with `Yahoo!!  Y AA0 HH UW1` in the house list and the dictionary of bug 2,
  `Yahoo!! we say` gets the dictionary's `10` and two false stumbles under `0101`. With one `!` in
  both places, it passes.

**6. An ellipsis that's typed as dots takes an abbreviation's full stop.** The dictionary has
`DEAR  D IH1 R` and `DR  D R AY1 V`. The house has `Dr.  D AA1 K T ER0`.

    @ 010 X
    Dear Dr....

- Right: `1  10` and no stumble, as `Dear Dr.…` and `Dear Dr. ...` get. NOTES.md says that a full
  stop is kept if the house lists the word with it.
- Seen: `Dr` is said as "drive", with a false stumble and exit 1. It's the same with three dots.
- Unlike bug 2, this needs no word after the ellipsis, and it hits the dictionary's entries too.
  With `A.M.  EY2 EH1 M` listed, `at ten a.m....` has the unknown word `a.m`, and isn't checked.

### For the owner to decide

These follow the rules as they're written, but could hurt. Each was seen.

7. **Should a blank for a name be an unknown word?** With no entry for it, the `____` in bug 5 is
   dropped as punctuation, and so are `***` and `???`. That's in effect a guess of no syllables, and
   the line passes with exit 0. At a line's end, the word before the blank is rhymed instead.
8. **Should a comment be able to follow a line of verse?** `love you ;;; too short` passes under
   `0101` with exit 0, since "too short" is counted. A typed smiley is read out too, so `you :D`
   passes as a rhyme for "love me" if the letter D is listed.
9. **Should `XYXY` be refused?** It's accepted for its Ys, and its first and third lines go
   unchecked. Only the `-` in their margins shows it.
10. **Should an entry with a mark hide the plain word's pronunciations?** This goes further than
    question 2, where "Sun." can still be said as "sun". With `Live!  L AY1 V` in the house list,
    "we live!" misses its rhyme with "we give". And the dictionary's `LOUIS'  L UW1 IH0 S` hides the
    house's `Louis  L UW1 IY0` in `‘Dear Louis’`, though not in `“Dear Louis”`.
11. **Should a listed word be found inside a longer hyphenated one?** With the house entry for
    "bless-ed" that README.md advises, "thrice-bless-ed" is still read as "thrice bless Ed".
12. **Should a word with two main stresses be able to give one up?** With only
    `OUTSIDE  AW1 T S AY1 D` listed, "we go outside" stumbles under `0101`. Such a word can't fit
    any pattern that alternates.

### What was tried

- 40,000 random lines, over 200 pairs of word lists, with unknown words, words with no vowel and
  patterns that take turns. A new brute-force model agreed with NOTES.md's tie-breaks for
  pronunciations, forms and a rhyme's ending, as chosen before small words go back. It allowed any
  winner where two endings tied on the same first line. Carets stood under the syllables named.
- The same lines against a build from before the ticket on small words, b6caaa0. Forms, rhymes,
  totals, other words' notes and lines with an unknown word were unchanged. Verses with no small
  word got the same report byte for byte, and 40,000 such lines took about 0.5 s in both builds.
- The command line: options on either side of the command, empty and stray arguments, file names
  that aren't UTF-8, pipes as word lists, 2,000 house lists, and closed input and output.
- Merging `merge`'s own output, for 3,746 odd spellings. Only those with `ŉ`, U+1FEF or U+1FFD ever
  changed.
- Latin-1, a line separator in a comment, and columns with wide or combining characters, by hand.
- Size: a line of 100,000 words, 200,000 unknown words, runs of 400,000 marks and a scheme of 50,000
  letters each took under a second. 3,000 couplets, each with its own 512 forms, took 4 s.
