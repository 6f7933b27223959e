// Runs the real main on rhyme schemes that are accepted or refused.
import server/scenarios { CommandResult, run_command, write_file }
import ./tool { with_tool }

test "a scheme that checks no rhyme stops the command" with scenarios {
  with_tool(() => {
    (written, scheme) = each(("AB Slip", "AB"), ("A B A B", "A"), ("Love", "Love"))
    write_file("card", "@ 1 AA Good\ncat\nhat\n@ 1 {written}\ncat\ndog\nday\nlove\n")
    expect run_command("check -d cmu card") == CommandResult {
      exit_code: 2,
      stderr: "verse: card:4: the scheme {scheme} checks no rhyme:"
        + " write it in full without spaces, as ABAB, or as X for no rhyme\n",
    }
  })
}

test "a scheme with one rhyme, or of just X and -, is accepted with any title" with scenarios {
  with_tool(() => {
    write_file("card", "@ 1 AbCB Love\ndog\ncat\nday\nhat\n@ 1 x- A B\ndog\nlove\n")
    expect run_command("check -d cmu card") == CommandResult {
      stdout: """
        card:1: Love
            2 A  dog
                 1
            3 B  cat
                 1
            4 C  day
                 1
            5 B  hat
                 1

        card:6: A B
            7 -  dog
                 1
            8 -  love
                 1

        6 lines: 0 stumbles, 0 missed rhymes, 0 unknown words

        """,
    }
  })
}

test "a verse that's too short for its scheme stops the command" with scenarios {
  with_tool(() => {
    write_file("good.txt", "@ 1 AA\nday\nsay\n")
    write_file("short.txt", ";;; A line is lost\n@ 1 ABAB\nday\nsay\nday\n")
    expect run_command("check -d cmu good.txt short.txt") == CommandResult {
      exit_code: 2,
      stderr: "verse: short.txt:2: the rhyme scheme is for 4 lines at a time,"
        + " but the verse has 3\n",
    }
  })
}
