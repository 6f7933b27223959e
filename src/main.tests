// These tests run the real main on a simulated machine.
import server/scenarios { CommandResult, run_command, write_file }

fn with_tool(scene: fn()) { scenarios.run(main, autostart: false, scene) }

test "merge prints both lists as one" with scenarios {
  with_tool(() => {
    write_file("words", "CAT  K AE1 T\nAUNT  AE1 N T\nAUNT(1)  AO1 N T\n")
    write_file("house", "aunt  AO1 N T\n")
    expect run_command("merge -d words --house house")
      == CommandResult { stdout: "aunt  AO1 N T\naunt(2)  AE1 N T\ncat  K AE1 T\n" }
  })
}

test "a word list that can't be read stops the command" with scenarios {
  with_tool(() => {
    write_file("words", "cat  K AE1 T\n")
    write_file("house", "\ndog  D AO G\n")
    expect run_command("merge -d words --house house") == CommandResult {
      exit_code: 2,
      stderr: "verse: house:2: the vowel AO needs a stress digit: 0, 1 or 2\n",
    }

    expect run_command("merge -d words --house gone")
      == CommandResult { exit_code: 2, stderr: "verse: gone: no such file or folder\n" }
    expect run_command("merge").exit_code == 2
  })
}
