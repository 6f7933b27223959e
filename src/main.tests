// Runs the real main on its everyday jobs, and on files that it can't read. end_to_end/ has such
// tests for each finer subject, in a file that's named for the module which deals with it.
import server/scenarios { CommandResult, run_command, write_file }
import ./end_to_end/tool { with_tool }

test "a word list that can't be read stops the command" with scenarios {
  with_tool(() => {
    write_file("words", "cat  K AE1 T\n")
    write_file("house", "\ndog  D AO G\n")
    expect run_command("merge -d words --house house") == CommandResult {
      exit_code: 2,
      stderr: "verse: house:2: the vowel AO needs a stress digit: 0, 1 or 2\n",
    }

    expect run_command("merge -d words --house gone")
      == CommandResult { exit_code: 2, stderr: "verse: gone: no such file or folder\n" }
    expect run_command("merge").exit_code == 2
  })
}

test "check prints the stresses, and any alternate that it chose" with scenarios {
  with_tool(() => {
    expect run_command("check -d cmu", input: "@ 101010 X Gift\nEvery birthday present!")
      == CommandResult {
        stdout: """
          -:1: Gift
              2 -  Every  birthday  present
                   10     12        10
                   say "Every" as EH1 V R IY0

          1 line: 0 stumbles, 0 missed rhymes, 0 unknown words

          """,
      }
  })
}

test "check shows where each kind of stumble is" with scenarios {
  with_tool(() => {
    write_file("one", "@ 0101 X\nHappy, hmm, happy\nthe happy, the cat")
    write_file("two", "@ 01010/0111/000 X\nhappy peasant\nthe happy cat\npotato")
    expect run_command("check -d cmu one two") == CommandResult {
      exit_code: 1,
      stdout: """
        one:1: untitled
            2 -  Happy  hmm  happy
                 10     -    10
                 ^                  ^
                 stumble: syllable 1 of "Happy" has no beat to fall on
                 stumble: strong beat 4 needs a syllable at the end of the line
            3 -  the  happy  the  cat
                 0    10     0    1
                             ^
                 stumble: "the" has no beat to fall on

        two:1: untitled
            2 -  happy  peasant
                 10     10
                 ^
                 stumble: weak beat 1 needs a syllable before syllable 1 of "happy"
            3 -  the  happy  cat
                 0    10     1
                       ^
                 stumble: syllable 2 of "happy" is unstressed, but falls on strong beat 3
            4 -  potato
                 012
                  ^
                 stumble: syllable 2 of "potato" is stressed, but falls on weak beat 2

        5 lines: 6 stumbles, 0 missed rhymes, 0 unknown words

        """,
    }
  })
}

test "an unknown word gets one blank entry, which the house can fill in" with scenarios {
  with_tool(() => {
    write_file("card", "@ 101 X\nZorp, the cat\nthe happy ZORP")
    expect run_command("check -d cmu card") == CommandResult {
      exit_code: 1,
      stdout: """
        card:1: untitled
            2 -  Zorp  the  cat
                 ?     0    1
                 rhythm not checked: the line has an unknown word
            3 -  the  happy  ZORP
                 0    10     ?
                 rhythm not checked: the line has an unknown word

        2 lines: 0 stumbles, 0 missed rhymes, 1 unknown word

        ;;; Copy these to your house list, and add their sounds.
        zorp

        """,
    }

    write_file("house", "zorp\n")
    expect run_command("check -d cmu -H house card") == run_command("check -d cmu card")
    write_file("house", "zorp  Z AO1 R P\n")
    expect run_command("check -d cmu -H house card").stdout
      .ends_with("1 stumble, 0 missed rhymes, 0 unknown words\n")
  })
}

test "check reads files and standard input in order, however their lines end" with scenarios {
  with_tool(() => {
    write_file(
      "first.txt",
      "\u{feff}@ 1 AA Two couplets\r\ncat\r\nhat\r\n\r\n;;; The second\r\nday\r\nsay\r\n",
    )
    write_file("last.txt", "@ 1 AA\nday\nday")
    piped = "@ 1 AAA Odd one out\ndog\ncat\nhat\n"
    expect run_command("check -d cmu first.txt - last.txt", input: piped) == CommandResult {
      exit_code: 1,
      stdout: """
        first.txt:1: Two couplets
            2 A  cat
                 1
            3 A  hat
                 1
            6 A  day
                 1
            7 A  say
                 1

        -:1: Odd one out
            2 A  dog
                 1
                 missed rhyme: "dog" (D AO1 G) lacks the rhyme AE T of "cat" on line 3
            3 A  cat
                 1
            4 A  hat
                 1

        last.txt:1: untitled
            2 A  day
                 1
            3 A  day
                 1

        9 lines: 0 stumbles, 1 missed rhyme, 0 unknown words

        """,
    }
  })
}

test "a bad verse file stops the command before anything is printed" with scenarios {
  with_tool(() => {
    write_file("good", "@ 1 X\ncat")
    expect run_command("check -d cmu good -", input: "@ 1 X\ncat\n@ 1 X")
      == CommandResult { exit_code: 2, stderr: "verse: -:3: the verse has no lines\n" }
  })
}

test "a file whose lines end in a bare CR isn't taken for one long comment" with scenarios {
  with_tool(() => {
    expect run_command("check -d cmu", input: ";;; cards\r@ 1 AA\rcat\rdog\r") == CommandResult {
      exit_code: 2,
      stderr: "verse: -:1: the line has a control character. Save it as plain UTF-8\n",
    }

    write_file("house", ";;; mine\rnana  N AE1 N AH0\r")
    expect run_command("merge -d cmu -H house").exit_code == 2
  })
}
