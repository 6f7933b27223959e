// Runs the real main on verses whose patterns offer choices.
import server/scenarios { CommandResult, run_command, write_file }
import ./end_to_end/tool { expect_report, with_tool }

test "each line's form is its first note" with scenarios {
  card = """
    @ (01|10)010101(0) AA For Mom
    Wishing you joy, my special mother,
    As sweet and true as every other.
    I send a card today to say,
    Love and a happy, happy day.
    """
  report = """
    -:1: For Mom
        2 A  Wishing  you  joy  my  special  mother
             10       1    1    1   10       10
             read as 100101010
        3 A  As  sweet  and  true  as  every  other
             1   1      0    1     1   10     10
             read as 010101010
             say "every" as EH1 V R IY0
        4 A  I  send  a  card  today  to  say
             1  1     0  1     01     1   1
             read as 01010101
        5 A  Love  and  a  happy  happy  day
             1     0    0  10     10     1
             read as 10010101

    4 lines: 0 stumbles, 0 missed rhymes, 0 unknown words
    """
  expect_report(card, report, exit_code: 0)
}

test "stumbles are those of the form, which is shown only for brackets" with scenarios {
  card = """
    @ (0|00)1001001/01001 X Anapests
    And I wish you a wonderful day,
    A wonderful day,
    And I wish you a wonderful birthday,
    A happy day.
    I wish you a wonderful
    A wonderful day.
    """
  report = """
    -:1: Anapests
        2 -  And  I  wish  you  a  wonderful  day
             0    1  1     1    0  100        1
             read as 001001001
        3 -  A  wonderful  day
             0  100        1
        4 -  And  I  wish  you  a  wonderful  birthday
             0    1  1     1    0  100        12
                                               ^
             read as 001001001
             stumble: syllable 2 of "birthday" has no beat to fall on
        5 -  A  happy  day
             0  10     1
                       ^
             stumble: weak beat 4 needs a syllable before "day"
        6 -  I  wish  you  a  wonderful
             1  1     1    0  100
                                         ^
             read as 01001001
             stumble: strong beat 8 needs a syllable at the end of the line
        7 -  A  wonderful  day
             0  100        1

    6 lines: 3 stumbles, 0 missed rhymes, 0 unknown words
    """
  expect_report(card, report, exit_code: 1)
}

test "a form with no beats, or too many forms, stops the command" with scenarios {
  with_tool(() => {
    write_file("cards.txt", "@ (0)1 X\nday\n@ 1/(0)(1) X\nday\nday\n")
    expect run_command("check -d cmu cards.txt") == CommandResult {
      exit_code: 2,
      stderr: "verse: cards.txt:3: a beat pattern has a form with no beats\n",
    }

    write_file("cards.txt", "@ 1{"(0)".repeat(70)} X\nday\n")
    expect run_command("check -d cmu cards.txt") == CommandResult {
      exit_code: 2,
      stderr: "verse: cards.txt:1: a beat pattern has too many forms: the limit is 1,000\n",
    }
  })
}

test "a line is faulted for its last beat only if it has the sounds" with scenarios {
  card = """
    @ 0101(0) AA
    A special way,
    A bright, sweet, fine day.
    @ 0101(0) AAAA
    A special way,
    A happy birthday,
    A special birthday,
    A happy home.
    """
  report = """
    -:1: untitled
        2 A  A  special  way
             0  10       1
             read as 0101
        3 A  A  bright  sweet  fine  day
             0  1       1      1     1
             read as 01010
             missed rhyme: "day" ends on a weak beat, but "way" on line 2 ends on a strong one

    -:4: untitled
        5 A  A  special  way
             0  10       1
             read as 0101
             missed rhyme: "way" (W EY1) lacks the rhyme ER TH D EY of "birthday" on line 6
        6 A  A  happy  birthday
             0  10     12
             read as 01010
        7 A  A  special  birthday
             0  10       12
             read as 01010
        8 A  A  happy  home
             0  10     1
             read as 0101
             missed rhyme: "home" (HH OW1 M) lacks the rhyme ER TH D EY of "birthday" on line 6

    6 lines: 0 stumbles, 3 missed rhymes, 0 unknown words
    """
  expect_report(card, report, exit_code: 1)
}

test "the rhyme chooses among forms before their order does" with scenarios {
  card = """
    @ (01|10) X Ties
    Sweet day
    @ (10|01) X
    Sweet day
    @ (01|10) AA The rhyme decides
    Sweet day
    Birthday
    @ (0)1(0) AA
    Present
    Sent
    Present
    Pleasant
    """
  report = """
    -:1: Ties
        2 -  Sweet  day
             1      1
             read as 01

    -:3: untitled
        4 -  Sweet  day
             1      1
             read as 10

    -:5: The rhyme decides
        6 A  Sweet  day
             1      1
             read as 10
        7 A  Birthday
             12
             read as 10

    -:8: untitled
        9 A  Present
             01
             read as 01
             say "Present" as P R IY0 Z EH1 N T
       10 A  Sent
             1
             read as 1
       11 A  Present
             10
             read as 10
       12 A  Pleasant
             10
             read as 10

    8 lines: 0 stumbles, 0 missed rhymes, 0 unknown words
    """
  expect_report(card, report, exit_code: 0)
}

test "the rhyme comes before the house, and fixed endings needn't be alike" with scenarios {
  card = """
    @ 01(0) X House
    The fire
    @ 01(0) AA Rhyme before house
    The fire
    And higher
    @ (0)10/(0)1 AA Fixed endings
    A birthday
    Today
    """
  report = """
    -:1: House
        2 -  The  fire
             0    1
             read as 01

    -:3: Rhyme before house
        4 A  The  fire
             0    10
             read as 010
             say "fire" as F AY1 ER0
        5 A  And  higher
             0    10
             read as 010

    -:6: Fixed endings
        7 A  A  birthday
             0  12
             read as 010
        8 A  Today
             01
             read as 01

    5 lines: 0 stumbles, 0 missed rhymes, 0 unknown words
    """
  expect_report(card, report, exit_code: 0, house: "fire  F AY1 R")
}

test "a note on the last beat names a line that has a form" with scenarios {
  card = """
    @ 0101(0) AAAA
    Zuzu, today,
    A happy birthday,
    A special birthday,
    A special way.
    """
  report = """
    -:1: untitled
        2 A  Zuzu  today
             ?     01
             rhythm not checked: the line has an unknown word
        3 A  A  happy  birthday
             0  10     12
             read as 01010
        4 A  A  special  birthday
             0  10       12
             read as 01010
        5 A  A  special  way
             0  10       1
             read as 0101
             missed rhyme: "way" ends on a strong beat, but "birthday" on line 3 ends on a weak one

    4 lines: 0 stumbles, 1 missed rhyme, 1 unknown word

    ;;; Copy these to your house list, and add their sounds.
    zuzu
    """
  expect_report(card, report, exit_code: 1)
}
