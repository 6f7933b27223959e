// Runs the real main on a simulated machine.
import server/scenarios { CommandResult, run_command, write_file }
import ../main
import ../samples

// The machine starts with the sample dictionary in a file named "cmu".
pub fn with_tool(scene: fn()) {
  scenarios.run(main.main, autostart: false, files: [("cmu", samples.dictionary)], scene)
}

// Expects that this is all that `check` prints for the card. Here "the" has all of CMU's ways.
pub fn expect_report(card: Str, report: Str, exit_code: u8, house: Str = "") {
  with_tool(() => {
    write_file("cmu", "{samples.dictionary}\nTHE(1)  DH AH1\nTHE(2)  DH IY0")
    write_file("house", house)
    expect run_command("check -d cmu -H house", input: card)
      == CommandResult { exit_code, stdout: "{report}\n" }
  })
}
