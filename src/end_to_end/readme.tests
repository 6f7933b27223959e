// Checks that README.md's example runs as it's shown.
import server/scenarios { run_command, write_file }
import ./tool { with_tool }

const readme: [u8] = embed "../../README.md"
const cards: [u8] = embed "../../examples/cards.txt"
const dictionary: [u8] = embed "../../examples/dictionary.txt"
const house: [u8] = embed "../../examples/house.txt"

fn is_shown(text: Str) -> Bool {
  readme.contains(
    text.lines().map(line => if line.is_empty() { "\n" } else { "    {line}\n" }).join("")
  )
}

test "README.md shows its verse, its whole report, and how to fill in the blank entry"
    with scenarios {
  with_tool(() => {
    write_file("examples/cards.txt", cards)
    write_file("examples/dictionary.txt", dictionary)
    write_file("examples/house.txt", house)
    command = "check -d examples/dictionary.txt -H examples/house.txt examples/cards.txt"
    expect is_shown(cards.utf8_lossy()) and is_shown("tmp/main {command}")
    ran = run_command(command)
    expect ran.exit_code == 1 and is_shown(ran.stdout)

    entry = "snugglebunny  S N AH1 G AH0 L B AH2 N IY0"
    write_file("examples/house.txt", concat([house, entry]))
    ending = run_command(command).stdout.lines().last_items(4).join("\n")
    expect readme.contains(entry) and is_shown(ending) and ending.ends_with(" 0 unknown words")
  })
}
