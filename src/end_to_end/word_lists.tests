// Runs the real main on word lists that are merged or refused.
import server/scenarios { CommandResult, run_command, write_file }
import ./tool { with_tool }

test "merge prints both lists as one" with scenarios {
  with_tool(() => {
    write_file("words", "CAT  K AE1 T\nAUNT  AE1 N T\nAUNT(1)  AO1 N T\n")
    write_file("house", "aunt  AO1 N T\n")
    expect run_command("merge -d words --house house")
      == CommandResult { stdout: "aunt  AO1 N T\naunt(2)  AE1 N T\ncat  K AE1 T\n" }
  })
}

test "every list that's named is merged, the house's first and then in order" with scenarios {
  with_tool(() => {
    write_file("big", "CAT  K AE1 T\nAUNT  AE1 N T\n")
    write_file("small", "DOG  D AO1 G\nAUNT  EY1 N T\nCAT  K AE1 T\n")
    write_file("one", "nana  N AE1 N AH0\naunt  AO1 N T\n")
    write_file("two", "aunt  AA1 N T\naunt  AO1 N T\n")
    lists = each("-d big -d small -H one -H two", "-H one -d big --house two --dictionary small")
    expect run_command("merge {lists}") == CommandResult {
      stdout: """
        aunt  AO1 N T
        aunt(2)  AA1 N T
        aunt(3)  AE1 N T
        aunt(4)  EY1 N T
        cat  K AE1 T
        dog  D AO1 G
        nana  N AE1 N AH0

        """,
    }

    expect run_command("check {lists}", input: "@ 11101 X\ncat dog nana aunt").exit_code == 0
    expect run_command("merge -d big -H gone -H two").exit_code == 2
    expect run_command("merge -H one").exit_code == 2
  })
}

test "case, apostrophes, variant numbers and blank entries make no difference to a merge"
    with scenarios {
  with_tool(() => {
    write_file("big.txt", "YOU'RE  Y UH1 R\nAUNT  AE1 N T\nAUNT(1)  AO1 N T\nDAY  D EY1\n")
    write_file("small.txt", "AUNT  EY1 N T\nDAY  D EY1\n")
    write_file("one.txt", ";;; Ours\nyou’re  Y AO1 R\naunt(7)  AO1 N T\nday\n")
    write_file("two.txt", "Aunt  AA1 N T\naunt  ao1 n t\n")
    expect run_command("merge -d big.txt -d small.txt -H one.txt -H two.txt") == CommandResult {
      stdout: """
        aunt  AO1 N T
        aunt(2)  AA1 N T
        aunt(3)  AE1 N T
        aunt(4)  EY1 N T
        day  D EY1
        you're  Y AO1 R
        you're(2)  Y UH1 R

        """,
    }
  })
}

test "a slip in a house entry stops the command" with scenarios {
  with_tool(() => {
    (entry, sound) = each(("nana N AE1 N AHO", "AHO"), ("mary ann M EH1 R IY0 AE1 N", "ann"))
    write_file("house", "cat  K AE1 T\n{entry}\n")
    expect run_command("{each("merge", "check")} -d cmu -H house") == CommandResult {
      exit_code: 2,
      stderr: "verse: house:2: {sound} isn't one of the CMU dictionary's 39 sounds:"
        + " a vowel ends in 0, 1 or 2, and an entry is for one word\n",
    }
  })
}

test "a mistyped sound stops the command, and is named" with scenarios {
  with_tool(() => {
    (entry, sound) = each(
      ("nana N AE1 N ə", "ə"),
      ("nana N AE1 N0 AH0", "N0"),
      ("sent S EH1 NT", "NT"),
      ("cat K AE1 TT", "TT"),
    )
    write_file("list", "went W EH1 N T\n{entry}\n")
    command = "{each("merge", "check")} {each("-d list", "-d cmu -H list")}"
    ran = run_command(command, input: "@ 1 X\nNana\n")
    expect ran.exit_code == 2 and ran.stdout == ""
    expect ran.stderr.starts_with("verse: list:2: {sound} ")
  })
}

test "an entry for two words stops the command" with scenarios {
  with_tool(() => {
    entry = each(
      "VITAMIN D  V AY1 T AH0 M IH0 N D IY1",
      "sweet 16  S W IY1 T S IH0 K S T IY1 N",
      "sweet 16 S W IY1 T S IH0 K S T IY1 N",
      "sweet 16",
    )
    write_file("house", "nana  N AE1 N AH0\n{entry}\n")
    ran = run_command("{each("merge", "check")} -d cmu -H house")
    expect ran.exit_code == 2 and ran.stdout == "" and ran.stderr.starts_with("verse: house:2: ")
  })
}

test "one space, variant numbers, later gaps and comments aren't second words" with scenarios {
  with_tool(() => {
    write_file(
      "words",
      "cat K AE1 T  # one space,  then a comment\nREAD(12)  R EH1 D\nread 2\tR IY1 D\nhmm HH M\n",
    )
    write_file("house", "read (12)  r Iy1 d\n16  S IH0 K S  T IY1 N\nzorp  # to do\n")
    expect run_command("merge -d words -H house") == CommandResult {
      stdout: "16  S IH0 K S T IY1 N\ncat  K AE1 T\nhmm  HH M\nread  R IY1 D\nread(2)  R EH1 D\n",
    }
  })
}
