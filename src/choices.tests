// Runs the real main on verses whose patterns offer choices.
import server/scenarios { CommandResult, run_command, write_file }
import ./main

const dictionary = """
  A  AH0
  A(1)  EY1
  AND  AH0 N D
  AND(1)  AE1 N D
  AS  AE1 Z
  AS(1)  EH1 Z
  BIRTHDAY  B ER1 TH D EY2
  BRIGHT  B R AY1 T
  CARD  K AA1 R D
  DAY  D EY1
  EVERY  EH1 V ER0 IY0
  EVERY(1)  EH1 V R IY0
  FINE  F AY1 N
  FIRE  F AY1 ER0
  FIRE(1)  F AY1 R
  HAPPY  HH AE1 P IY0
  HIGHER  HH AY1 ER0
  HOME  HH OW1 M
  I  AY1
  JOY  JH OY1
  LOVE  L AH1 V
  MOTHER  M AH1 DH ER0
  MY  M AY1
  OTHER  AH1 DH ER0
  PLEASANT  P L EH1 Z AH0 N T
  PRESENT  P R EH1 Z AH0 N T
  PRESENT(1)  P R IY0 Z EH1 N T
  SAY  S EY1
  SEND  S EH1 N D
  SENT  S EH1 N T
  SPECIAL  S P EH1 SH AH0 L
  SWEET  S W IY1 T
  THE  DH AH0
  THE(1)  DH AH1
  THE(2)  DH IY0
  TO  T UW1
  TO(1)  T IH0
  TO(2)  T AH0
  TODAY  T AH0 D EY1
  TODAY(1)  T UW0 D EY1
  TRUE  T R UW1
  WAY  W EY1
  WISH  W IH1 SH
  WISHING  W IH1 SH IH0 NG
  WONDERFUL  W AH1 N D ER0 F AH0 L
  YOU  Y UW1
  """

fn with_tool(scene: fn()) {
  scenarios.run(main.main, autostart: false, files: [("cmu", dictionary)], scene)
}

fn expect_report(card: Str, report: Str, exit_code: u8, house: Str = "") {
  with_tool(() => {
    write_file("house", house)
    expect run_command("check -d cmu -H house", input: card)
      == CommandResult { exit_code, stdout: "{report}\n" }
  })
}

test "each line's form is its first note" with scenarios {
  card = """
    @ (01|10)010101(0) AA For Mom
    Wishing you joy, my special mother,
    As sweet and true as every other.
    I send a card today to say,
    Love and a happy, happy day.
    """
  report = """
    -:1: For Mom
        2 A  Wishing  you  joy  my  special  mother
             10       1    1    1   10       10
             read as 100101010
        3 A  As  sweet  and  true  as  every  other
             1   1      0    1     1   10     10
             read as 010101010
             say "every" as EH1 V R IY0
        4 A  I  send  a  card  today  to  say
             1  1     0  1     01     0   1
             read as 01010101
             say "to" as T IH0
        5 A  Love  and  a  happy  happy  day
             1     0    0  10     10     1
             read as 10010101

    4 lines: 0 stumbles, 0 missed rhymes, 0 unknown words
    """
  expect_report(card, report, exit_code: 0)
}

test "stumbles are those of the form, which is shown only for brackets" with scenarios {
  card = """
    @ (0|00)1001001/01001 X Anapests
    And I wish you a wonderful day,
    A wonderful day,
    And I wish you a wonderful birthday,
    A happy day.
    I wish you a wonderful
    A wonderful day.
    """
  report = """
    -:1: Anapests
        2 -  And  I  wish  you  a  wonderful  day
             0    1  1     1    0  100        1
             read as 001001001
        3 -  A  wonderful  day
             0  100        1
        4 -  And  I  wish  you  a  wonderful  birthday
             0    1  1     1    0  100        12
                                               ^
             read as 001001001
             stumble: syllable 2 of "birthday" has no beat to fall on
        5 -  A  happy  day
             0  10     1
                       ^
             stumble: weak beat 4 needs a syllable before "day"
        6 -  I  wish  you  a  wonderful
             1  1     1    0  100
                                         ^
             read as 01001001
             stumble: strong beat 8 needs a syllable at the end of the line
        7 -  A  wonderful  day
             0  100        1

    6 lines: 3 stumbles, 0 missed rhymes, 0 unknown words
    """
  expect_report(card, report, exit_code: 1)
}

test "a form with no beats, or too many forms, stops the command" with scenarios {
  with_tool(() => {
    write_file("cards.txt", "@ (0)1 X\nday\n@ 1/(0)(1) X\nday\nday\n")
    expect run_command("check -d cmu cards.txt") == CommandResult {
      exit_code: 2,
      stderr: "verse: cards.txt:3: a beat pattern has a form with no beats\n",
    }

    write_file("cards.txt", "@ 1{"(0)".repeat(70)} X\nday\n")
    expect run_command("check -d cmu cards.txt") == CommandResult {
      exit_code: 2,
      stderr: "verse: cards.txt:1: a beat pattern has too many forms: the limit is 1,000\n",
    }
  })
}
