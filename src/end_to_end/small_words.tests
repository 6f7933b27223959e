// Runs the real main on verses with small words.
import server/scenarios
import ./tool { expect_report }

test "small words show their first stresses, and get no notes" with scenarios {
  card = """
    @ 01010101/010101 ABCB Mother's Day
    For all the love you bring to me,
    For all your joy and cheer,
    I send this card to say to you,
    With love for all the year.
    """
  report = """
    -:1: Mother's Day
        2 A  For  all  the  love  you  bring  to  me
             1    1    0    1     1    1      1   1
        3 B  For  all  your  joy  and  cheer
             1    1    1     1    0    1
        4 C  I  send  this  card  to  say  to  you
             1  1     1     1     1   1    1   1
        5 B  With  love  for  all  the  year
             1     1     1    1    0    1

    4 lines: 0 stumbles, 0 missed rhymes, 0 unknown words
    """
  expect_report(card, report, exit_code: 0)
}

test "a word with a longer way keeps its note" with scenarios {
  card = """
    @ 01010101 AA Longer words
    With love for every special day,
    Our home is bright in every way.
    """
  report = """
    -:1: Longer words
        2 A  With  love  for  every  special  day
             1     1     1    10     10       1
             say "every" as EH1 V R IY0
        3 A  Our  home  is  bright  in  every  way
             1    1     1   1       0   10     1
             say "Our" as AW1 R
             say "every" as EH1 V R IY0

    2 lines: 0 stumbles, 0 missed rhymes, 0 unknown words
    """
  expect_report(card, report, exit_code: 0)
}

test "a small word that ends its line is chosen for the rhyme or the beat" with scenarios {
  card = """
    @ 01010101 AA Last words
    I read the card for all you need,
    And send a card for you to read.
    @ 01010 X
    A wish to hope for.
    """
  report = """
    -:1: Last words
        2 A  I  read  the  card  for  all  you  need
             1  1     0    1     1    1    1    1
        3 A  And  send  a  card  for  you  to  read
             0    1     0  1     1    1    1   1
             say "read" as R IY1 D

    -:4: untitled
        5 -  A  wish  to  hope  for
             0  1     1   1     0
             say "for" as F ER0

    3 lines: 0 stumbles, 0 missed rhymes, 0 unknown words
    """
  expect_report(card, report, exit_code: 0)
}

test "a small word's first way is the house's" with scenarios {
  card = """
    @ 01010101 AA The house first
    I send this card to say to you,
    With love for all, my wish is true.
    """
  report = """
    -:1: The house first
        2 A  I  send  this  card  to  say  to  you
             1  1     1     1     0   1    0   1
        3 A  With  love  for  all  my  wish  is  true
             1     1     1    1    1   1     1   1

    2 lines: 0 stumbles, 0 missed rhymes, 0 unknown words
    """
  expect_report(card, report, exit_code: 0, house: "to  T AH0\nfor  F AO1 R\nfor(2)  F ER0")
}

test "small words don't change a line's form" with scenarios {
  card = """
    @ (01|10)01 AA The same form
    Joy to the day,
    For all you say.
    """
  report = """
    -:1: The same form
        2 A  Joy  to  the  day
             1    1   0    1
             read as 1001
        3 A  For  all  you  say
             1    1    1    1
             read as 0101

    2 lines: 0 stumbles, 0 missed rhymes, 0 unknown words
    """
  expect_report(card, report, exit_code: 0)
}

test "small words don't hide a stumble, a missed rhyme or an unknown word" with scenarios {
  card = """
    @ 01010101 AABB Faults
    Wishing you joy for all the year,
    With love to you this special day.
    I send this card to Snugglebunny,
    With love for you, my dear, today.
    """
  report = """
    -:1: Faults
        2 A  Wishing  you  joy  for  all  the  year
             10       1    1    1    1    0    1
             ^^
             stumble: syllable 1 of "Wishing" is stressed, but falls on weak beat 1
             stumble: syllable 2 of "Wishing" is unstressed, but falls on strong beat 2
        3 A  With  love  to  you  this  special  day
             1     1     1   1    1     10       1
             missed rhyme: "day" (D EY1) lacks the rhyme IH R of "year" on line 2
        4 B  I  send  this  card  to  Snugglebunny
             1  1     1     1     1   ?
             rhythm not checked: the line has an unknown word
             rhyme not checked: it takes two lines that end in known words
        5 B  With  love  for  you  my  dear  today
             1     1     1    1    1   1     01
             rhyme not checked: it takes two lines that end in known words

    4 lines: 2 stumbles, 1 missed rhyme, 1 unknown word

    ;;; Copy these to your house list, and add their sounds.
    snugglebunny
    """
  expect_report(card, report, exit_code: 1)
}

test "a small word gets a note only to avoid a stumble, and carets follow what's said"
    with scenarios {
  card = """
    @ 10101/010101/1100 X Strong beats
    Happy and in love,
    For you and for the day,
    And you.
    """
  report = """
    -:1: Strong beats
        2 -  Happy  and  in  love
             10     1    0   1
             say "and" as AE1 N D
        3 -  For  you  and  for  the  day
             1    1    0    1    0    1
        4 -  And  you
             0    1
             ^
             stumble: strong beat 1 needs a syllable before "And"
             stumble: strong beat 2 needs a syllable before "And"

    3 lines: 2 stumbles, 0 missed rhymes, 0 unknown words
    """
  expect_report(card, report, exit_code: 1)
}

test "a word is said another way to save a stumble, but never at the cost of one" with scenarios {
  card = """
    @ 10101 X A strong and
    Happy and with love
    @ 01/01010 AA One way for beat and rhyme
    We sent
    Present the present
    """
  report = """
    -:1: A strong and
        2 -  Happy  and  with  love
             10     1    1     1
             say "and" as AE1 N D

    -:3: One way for beat and rhyme
        4 A  We  sent
             1   1
        5 A  Present  the  present
             01       0    10
             say "Present" as P R IY0 Z EH1 N T
             missed rhyme: "present" (P R EH1 Z AH0 N T) lacks the rhyme EH N T of "sent" on line 4

    3 lines: 0 stumbles, 1 missed rhyme, 0 unknown words
    """
  expect_report(card, report, exit_code: 1)
}
