// Runs the real main on verses whose patterns have brackets.
import server/scenarios { CommandResult, run_command, write_file }
import ./tool { expect_report, with_tool }

test "each line's form is its first note" with scenarios {
  card = """
    @ (01|10)010101(0) AA For Mom
    Wishing you joy, my special mother,
    As sweet and true as every other.
    I send a card today to say,
    Love and a happy, happy day.
    """
  report = """
    -:1: For Mom
        2 A  Wishing  you  joy  my  special  mother
             10       1    1    1   10       10
             read as 100101010
        3 A  As  sweet  and  true  as  every  other
             1   1      0    1     1   10     10
             read as 010101010
             say "every" as EH1 V R IY0
        4 A  I  send  a  card  today  to  say
             1  1     0  1     01     1   1
             read as 01010101
        5 A  Love  and  a  happy  happy  day
             1     0    0  10     10     1
             read as 10010101

    4 lines: 0 stumbles, 0 missed rhymes, 0 unknown words
    """
  expect_report(card, report, exit_code: 0)
}

test "stumbles are those of the form, which is shown only for brackets" with scenarios {
  card = """
    @ (0|00)1001001/01001 X Anapests
    And I wish you a wonderful day,
    A wonderful day,
    And I wish you a wonderful birthday,
    A happy day.
    I wish you a wonderful
    A wonderful day.
    """
  report = """
    -:1: Anapests
        2 -  And  I  wish  you  a  wonderful  day
             0    1  1     1    0  100        1
             read as 001001001
        3 -  A  wonderful  day
             0  100        1
        4 -  And  I  wish  you  a  wonderful  birthday
             0    1  1     1    0  100        12
                                               ^
             read as 001001001
             stumble: syllable 2 of "birthday" has no beat to fall on
        5 -  A  happy  day
             0  10     1
                       ^
             stumble: weak beat 4 needs a syllable before "day"
        6 -  I  wish  you  a  wonderful
             1  1     1    0  100
                                         ^
             read as 01001001
             stumble: strong beat 8 needs a syllable at the end of the line
        7 -  A  wonderful  day
             0  100        1

    6 lines: 3 stumbles, 0 missed rhymes, 0 unknown words
    """
  expect_report(card, report, exit_code: 1)
}

test "a form with no beats, or too many forms, stops the command" with scenarios {
  with_tool(() => {
    write_file("cards.txt", "@ (0)1 X\nday\n@ 1/(0)(1) X\nday\nday\n")
    expect run_command("check -d cmu cards.txt") == CommandResult {
      exit_code: 2,
      stderr: "verse: cards.txt:3: a beat pattern has a form with no beats\n",
    }

    write_file("cards.txt", "@ 1{"(0)".repeat(70)} X\nday\n")
    expect run_command("check -d cmu cards.txt") == CommandResult {
      exit_code: 2,
      stderr: "verse: cards.txt:1: a beat pattern has too many forms: the limit is 1,000\n",
    }
  })
}

test "a word with no vowel takes no beat, and a line with no words has the shortest form"
    with scenarios {
  card = """
    @ (0)1 X Silent
    Hmm, the day
    ...
    """
  report = """
    -:1: Silent
        2 -  Hmm  the  day
             -    0    1
             read as 01
        3 -

             ^
             read as 1
             stumble: strong beat 1 needs a syllable at the end of the line

    2 lines: 1 stumble, 0 missed rhymes, 0 unknown words
    """
  expect_report(card, report, exit_code: 1)
}
