# Notes

## Open questions about the spec
- **Does a house entry replace the dictionary's pronunciations of its word?** Here it doesn't. The
  spec calls house entries "additions", so they go first and win every tie. A dictionary
  pronunciation is still chosen if it saves a stumble or a rhyme.
- **What gives way when one pronunciation suits the rhythm and another the rhyme?** Here the rhyme
  does, since the spec asks for the best fit to each line. The line is reported as not rhyming.
- **How strict is the beat?** Dictionaries mark nearly every one-syllable word as stressed, so an
  exact comparison would fault almost any verse. Here a stressed one-syllable word may take a weak
  beat, and the end of a word such as "happiness" may take a strong one.

## Rules that must always hold
1. A word that's in neither list is never given a syllable count. Its line's rhythm isn't judged,
   and I get a blank entry to fill in.
2. A word is never said one way for the rhythm and another way for the rhyme.
3. My house pronunciations come before the dictionary's, and win when they fit as well.
4. Merging never lists a pronunciation twice, and never loses or invents one.
5. I'm told of a stumble only if no way of saying the line avoids it, and a line that stumbles is
   never passed.
6. Lines are passed as rhyming only if they end in the same sounds.
