// These tests run the real main on a simulated machine.
import server/scenarios { CommandResult, run_command, write_file }
import ./end_to_end/tool { with_tool }

test "merge prints both lists as one" with scenarios {
  with_tool(() => {
    write_file("words", "CAT  K AE1 T\nAUNT  AE1 N T\nAUNT(1)  AO1 N T\n")
    write_file("house", "aunt  AO1 N T\n")
    expect run_command("merge -d words --house house")
      == CommandResult { stdout: "aunt  AO1 N T\naunt(2)  AE1 N T\ncat  K AE1 T\n" }
  })
}

test "every list that's named is merged, the house's first and then in order" with scenarios {
  with_tool(() => {
    write_file("big", "CAT  K AE1 T\nAUNT  AE1 N T\n")
    write_file("small", "DOG  D AO1 G\nAUNT  EY1 N T\nCAT  K AE1 T\n")
    write_file("one", "nana  N AE1 N AH0\naunt  AO1 N T\n")
    write_file("two", "aunt  AA1 N T\naunt  AO1 N T\n")
    lists = each("-d big -d small -H one -H two", "-H one -d big --house two --dictionary small")
    expect run_command("merge {lists}") == CommandResult {
      stdout: """
        aunt  AO1 N T
        aunt(2)  AA1 N T
        aunt(3)  AE1 N T
        aunt(4)  EY1 N T
        cat  K AE1 T
        dog  D AO1 G
        nana  N AE1 N AH0

        """,
    }

    expect run_command("check {lists}", input: "@ 11101 X\ncat dog nana aunt").exit_code == 0
    expect run_command("merge -d big -H gone -H two").exit_code == 2
    expect run_command("merge -H one").exit_code == 2
  })
}

test "a word list that can't be read stops the command" with scenarios {
  with_tool(() => {
    write_file("words", "cat  K AE1 T\n")
    write_file("house", "\ndog  D AO G\n")
    expect run_command("merge -d words --house house") == CommandResult {
      exit_code: 2,
      stderr: "verse: house:2: the vowel AO needs a stress digit: 0, 1 or 2\n",
    }

    expect run_command("merge -d words --house gone")
      == CommandResult { exit_code: 2, stderr: "verse: gone: no such file or folder\n" }
    expect run_command("merge").exit_code == 2
  })
}

test "a slip in a house entry stops the command" with scenarios {
  with_tool(() => {
    (entry, sound) = each(("nana N AE1 N AHO", "AHO"), ("mary ann M EH1 R IY0 AE1 N", "ann"))
    write_file("house", "cat  K AE1 T\n{entry}\n")
    expect run_command("{each("merge", "check")} -d cmu -H house") == CommandResult {
      exit_code: 2,
      stderr: "verse: house:2: {sound} isn't one of the CMU dictionary's 39 sounds:"
        + " a vowel ends in 0, 1 or 2, and an entry is for one word\n",
    }
  })
}

test "check prints the stresses, and any alternate that it chose" with scenarios {
  with_tool(() => {
    expect run_command("check -d cmu", input: "@ 101010 X Gift\nEvery birthday present!")
      == CommandResult {
        stdout: """
          -:1: Gift
              2 -  Every  birthday  present
                   10     12        10
                   say "Every" as EH1 V R IY0

          1 line: 0 stumbles, 0 missed rhymes, 0 unknown words

          """,
      }
  })
}

test "check shows where each kind of stumble is" with scenarios {
  with_tool(() => {
    write_file("one", "@ 0101 X\nHappy, hmm, happy\nthe happy, the cat")
    write_file("two", "@ 01010/0111/000 X\nhappy peasant\nthe happy cat\npotato")
    expect run_command("check -d cmu one two") == CommandResult {
      exit_code: 1,
      stdout: """
        one:1: untitled
            2 -  Happy  hmm  happy
                 10     -    10
                 ^                  ^
                 stumble: syllable 1 of "Happy" has no beat to fall on
                 stumble: strong beat 4 needs a syllable at the end of the line
            3 -  the  happy  the  cat
                 0    10     0    1
                             ^
                 stumble: "the" has no beat to fall on

        two:1: untitled
            2 -  happy  peasant
                 10     10
                 ^
                 stumble: weak beat 1 needs a syllable before syllable 1 of "happy"
            3 -  the  happy  cat
                 0    10     1
                       ^
                 stumble: syllable 2 of "happy" is unstressed, but falls on strong beat 3
            4 -  potato
                 012
                  ^
                 stumble: syllable 2 of "potato" is stressed, but falls on weak beat 2

        5 lines: 6 stumbles, 0 missed rhymes, 0 unknown words

        """,
    }
  })
}

test "an unknown word gets one blank entry, which the house can fill in" with scenarios {
  with_tool(() => {
    write_file("card", "@ 101 X\nZorp, the cat\nthe happy ZORP")
    expect run_command("check -d cmu card") == CommandResult {
      exit_code: 1,
      stdout: """
        card:1: untitled
            2 -  Zorp  the  cat
                 ?     0    1
                 rhythm not checked: the line has an unknown word
            3 -  the  happy  ZORP
                 0    10     ?
                 rhythm not checked: the line has an unknown word

        2 lines: 0 stumbles, 0 missed rhymes, 1 unknown word

        ;;; Copy these to your house list, and add their sounds.
        zorp

        """,
    }

    write_file("house", "zorp\n")
    expect run_command("check -d cmu -H house card") == run_command("check -d cmu card")
    write_file("house", "zorp  Z AO1 R P\n")
    expect run_command("check -d cmu -H house card").stdout
      .ends_with("1 stumble, 0 missed rhymes, 0 unknown words\n")
  })
}

test "a bad verse file stops the command before anything is printed" with scenarios {
  with_tool(() => {
    write_file("good", "@ 1 X\ncat")
    expect run_command("check -d cmu good -", input: "@ 1 X\ncat\n@ 1 X")
      == CommandResult { exit_code: 2, stderr: "verse: -:3: the verse has no lines\n" }
  })
}

test "check reports rhymes that are missed or can't be checked" with scenarios {
  with_tool(() => {
    expect run_command("check -d cmu", input: "@ 1 AA\ncat\nhat").exit_code == 0
    expect run_command("check -d cmu", input: "@ 1 AA\ncat\ndog").exit_code == 1
    expect run_command("check -d cmu", input: "@ 1 AABAB\nread\nseed\ncat\ndog\n40").stdout == """
      -:1: untitled
          2 A  read
               1
               say "read" as R IY1 D
          3 A  seed
               1
          4 B  cat
               1
               rhyme not checked: it takes two lines that end in known words
          5 A  dog
               1
               missed rhyme: "dog" (D AO1 G) lacks the rhyme IY D of "read" on line 2
          6 B  40
               ?
               rhythm not checked: the line has an unknown word
               rhyme not checked: it takes two lines that end in known words

      5 lines: 0 stumbles, 1 missed rhyme, 1 unknown word

      ;;; Copy these to your house list, and add their sounds.
      40

      """
  })
}

test "a file whose lines end in a bare CR isn't taken for one long comment" with scenarios {
  with_tool(() => {
    expect run_command("check -d cmu", input: ";;; cards\r@ 1 AA\rcat\rdog\r") == CommandResult {
      exit_code: 2,
      stderr: "verse: -:1: the line has a control character. Save it as plain UTF-8\n",
    }

    write_file("house", ";;; mine\rnana  N AE1 N AH0\r")
    expect run_command("merge -d cmu -H house").exit_code == 2
  })
}

test "a scheme that checks no rhyme stops the command" with scenarios {
  with_tool(() => {
    (written, scheme) = each(("AB Slip", "AB"), ("A B A B", "A"), ("Love", "Love"))
    write_file("card", "@ 1 AA Good\ncat\nhat\n@ 1 {written}\ncat\ndog\nday\nlove\n")
    expect run_command("check -d cmu card") == CommandResult {
      exit_code: 2,
      stderr: "verse: card:4: the scheme {scheme} checks no rhyme:"
        + " write it in full without spaces, as ABAB, or as X for no rhyme\n",
    }
  })
}

test "a scheme with one rhyme, or of just X and -, is accepted with any title" with scenarios {
  with_tool(() => {
    write_file("card", "@ 1 AbCB Love\ndog\ncat\nday\nhat\n@ 1 x- A B\ndog\nlove\n")
    expect run_command("check -d cmu card") == CommandResult {
      stdout: """
        card:1: Love
            2 A  dog
                 1
            3 B  cat
                 1
            4 C  day
                 1
            5 B  hat
                 1

        card:6: A B
            7 -  dog
                 1
            8 -  love
                 1

        6 lines: 0 stumbles, 0 missed rhymes, 0 unknown words

        """,
    }
  })
}

test "a mistyped sound stops the command, and is named" with scenarios {
  with_tool(() => {
    (entry, sound) = each(
      ("nana N AE1 N ə", "ə"),
      ("nana N AE1 N0 AH0", "N0"),
      ("sent S EH1 NT", "NT"),
      ("cat K AE1 TT", "TT"),
    )
    write_file("list", "went W EH1 N T\n{entry}\n")
    command = "{each("merge", "check")} {each("-d list", "-d cmu -H list")}"
    ran = run_command(command, input: "@ 1 X\nNana\n")
    expect ran.exit_code == 2 and ran.stdout == ""
    expect ran.stderr.starts_with("verse: list:2: {sound} ")
  })
}

test "an entry for two words stops the command" with scenarios {
  with_tool(() => {
    entry = each(
      "VITAMIN D  V AY1 T AH0 M IH0 N D IY1",
      "sweet 16  S W IY1 T S IH0 K S T IY1 N",
      "sweet 16 S W IY1 T S IH0 K S T IY1 N",
      "sweet 16",
    )
    write_file("house", "nana  N AE1 N AH0\n{entry}\n")
    ran = run_command("{each("merge", "check")} -d cmu -H house")
    expect ran.exit_code == 2 and ran.stdout == "" and ran.stderr.starts_with("verse: house:2: ")
  })
}

test "one space, variant numbers, later gaps and comments aren't second words" with scenarios {
  with_tool(() => {
    write_file(
      "words",
      "cat K AE1 T  # one space,  then a comment\nREAD(12)  R EH1 D\nread 2\tR IY1 D\nhmm HH M\n",
    )
    write_file("house", "read (12)  r Iy1 d\n16  S IH0 K S  T IY1 N\nzorp  # to do\n")
    expect run_command("merge -d words -H house") == CommandResult {
      stdout: "16  S IH0 K S T IY1 N\ncat  K AE1 T\nhmm  HH M\nread  R IY1 D\nread(2)  R EH1 D\n",
    }
  })
}
