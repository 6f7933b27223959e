// Runs the real main on verses that keep or miss their rhymes.
import server/scenarios { run_command }
import ./tool { expect_report, with_tool }

test "check reports rhymes that are missed or can't be checked" with scenarios {
  with_tool(() => {
    expect run_command("check -d cmu", input: "@ 1 AA\ncat\nhat").exit_code == 0
    expect run_command("check -d cmu", input: "@ 1 AA\ncat\ndog").exit_code == 1
    expect run_command("check -d cmu", input: "@ 1 AABAB\nread\nseed\ncat\ndog\n40").stdout == """
      -:1: untitled
          2 A  read
               1
               say "read" as R IY1 D
          3 A  seed
               1
          4 B  cat
               1
               rhyme not checked: it takes two lines that end in known words
          5 A  dog
               1
               missed rhyme: "dog" (D AO1 G) lacks the rhyme IY D of "read" on line 2
          6 B  40
               ?
               rhythm not checked: the line has an unknown word
               rhyme not checked: it takes two lines that end in known words

      5 lines: 0 stumbles, 1 missed rhyme, 1 unknown word

      ;;; Copy these to your house list, and add their sounds.
      40

      """
  })
}

test "the rhyme chooses among forms before their order does" with scenarios {
  card = """
    @ (01|10) X Ties
    Sweet day
    @ (10|01) X
    Sweet day
    @ (01|10) AA The rhyme decides
    Sweet day
    Birthday
    @ (0)1(0) AA
    Present
    Sent
    Present
    Pleasant
    """
  report = """
    -:1: Ties
        2 -  Sweet  day
             1      1
             read as 01

    -:3: untitled
        4 -  Sweet  day
             1      1
             read as 10

    -:5: The rhyme decides
        6 A  Sweet  day
             1      1
             read as 10
        7 A  Birthday
             12
             read as 10

    -:8: untitled
        9 A  Present
             01
             read as 01
             say "Present" as P R IY0 Z EH1 N T
       10 A  Sent
             1
             read as 1
       11 A  Present
             10
             read as 10
       12 A  Pleasant
             10
             read as 10

    8 lines: 0 stumbles, 0 missed rhymes, 0 unknown words
    """
  expect_report(card, report, exit_code: 0)
}

test "the rhyme comes before the house, and fixed endings needn't be alike" with scenarios {
  card = """
    @ 01(0) X House
    The fire
    @ 01(0) AA Rhyme before house
    The fire
    And higher
    @ (0)10/(0)1 AA Fixed endings
    A birthday
    Today
    """
  report = """
    -:1: House
        2 -  The  fire
             0    1
             read as 01

    -:3: Rhyme before house
        4 A  The  fire
             0    10
             read as 010
             say "fire" as F AY1 ER0
        5 A  And  higher
             0    10
             read as 010

    -:6: Fixed endings
        7 A  A  birthday
             0  12
             read as 010
        8 A  Today
             01
             read as 01

    5 lines: 0 stumbles, 0 missed rhymes, 0 unknown words
    """
  expect_report(card, report, exit_code: 0, house: "fire  F AY1 R")
}

test "a line is faulted for its last beat only if it has the sounds" with scenarios {
  card = """
    @ 0101(0) AA
    A special way,
    A bright, sweet, fine day.
    @ 0101(0) AAAA
    A special way,
    A happy birthday,
    A special birthday,
    A happy home.
    """
  report = """
    -:1: untitled
        2 A  A  special  way
             0  10       1
             read as 0101
        3 A  A  bright  sweet  fine  day
             0  1       1      1     1
             read as 01010
             missed rhyme: "day" ends on a weak beat, but "way" on line 2 ends on a strong one

    -:4: untitled
        5 A  A  special  way
             0  10       1
             read as 0101
             missed rhyme: "way" (W EY1) lacks the rhyme ER TH D EY of "birthday" on line 6
        6 A  A  happy  birthday
             0  10     12
             read as 01010
        7 A  A  special  birthday
             0  10       12
             read as 01010
        8 A  A  happy  home
             0  10     1
             read as 0101
             missed rhyme: "home" (HH OW1 M) lacks the rhyme ER TH D EY of "birthday" on line 6

    6 lines: 0 stumbles, 3 missed rhymes, 0 unknown words
    """
  expect_report(card, report, exit_code: 1)
}

test "a note on the last beat names a line that has a form" with scenarios {
  card = """
    @ 0101(0) AAAA
    Zuzu, today,
    A happy birthday,
    A special birthday,
    A special way.
    """
  report = """
    -:1: untitled
        2 A  Zuzu  today
             ?     01
             rhythm not checked: the line has an unknown word
        3 A  A  happy  birthday
             0  10     12
             read as 01010
        4 A  A  special  birthday
             0  10       12
             read as 01010
        5 A  A  special  way
             0  10       1
             read as 0101
             missed rhyme: "way" ends on a strong beat, but "birthday" on line 3 ends on a weak one

    4 lines: 0 stumbles, 1 missed rhyme, 1 unknown word

    ;;; Copy these to your house list, and add their sounds.
    zuzu
    """
  expect_report(card, report, exit_code: 1)
}
