import ./samples
import ./patterns

const house = """
  and  AH0 N D
  and  AE1 N D
  mm  AH1 M
  mm  AH0 M
  mm  M
  our  AA1 R
  our  AA0 R
  our  AW1 ER0
  to  T UW1
  to  T AH0
  """

// Returns the choices of the line's cheapest reading, and then what they become.
fn before_and_after(text: Str, pattern: Str) -> (List<Int>, List<Int>) {
  line = words.look_up(text, samples.merged(house))
  reading = readings.cheapest_for_each_end(readings.best(line, patterns.parse(pattern)))[0]
  (reading.choices, first_way_choices(reading, line))
}

test "a small word on a weak beat is said its first way, unless it ends the line" {
  expect before_and_after("to read to", "010") == ([1, 0, 1], [0, 0, 1])
}

test "a word isn't small if any of its ways has two syllables, or none" {
  expect before_and_after("{each("our", "mm")} cat", "01") == ([1, 0], [1, 0])
}

test "a longer word stays as it was chosen" {
  expect before_and_after("to present every cat", "001101") == ([1, 1, 1, 0], [0, 1, 1, 0])
}

test "a small word is said another way only if its own first way would stumble" {
  expect before_and_after("to and to read", "0101") == ([1, 1, 1, 0], [0, 1, 0, 0])
}

test "a small word is said its first way if the line then stumbles as often, but in another place" {
  expect before_and_after("and cat", "1100") == ([1, 0], [0, 0])
}

test "a line with an unknown word, or with no words, is left alone" {
  expect before_and_after("to zorp to", "010") == ([0, 0, 0], [0, 0, 0])
  expect before_and_after("...", "01") == ([], [])
}
