import ./samples

// Returns the choices of each reading, cheapest first.
fn choices(line: Str, pattern: Str, house: Str = "") -> List<List<Int>> {
  best(words.look_up(line, samples.merged(house)), patterns.parse(pattern))
    .sorted_by(reading => reading.cost)
    .map(reading => reading.choices)
}

test "the beat chooses a word's stress, each time that it's used" {
  expect choices("present the present", "01010") == [[1, 0, 0]]
}

test "the beat chooses a word's length" {
  expect choices("every day", "101") == [[1, 0]]
  expect choices("every day", "1001") == [[0, 0]]
}

test "last words that fit equally are all offered to the rhyme" {
  expect choices("I read", "01") == [[0, 0], [0, 1]]
}

test "an exact stress is preferred to a bent one, but not to the house's" {
  expect choices("a cat", "01", house: "a EY1\na AH0") == [[1, 0]]
  expect choices("a cat", "01", house: "a EY1") == [[0, 0]]
}

test "a dictionary pronunciation is used if the house's would stumble" {
  expect choices("every day", "101", house: "every EH1 V ER0 IY0") == [[1, 0]]
}

test "a word with no vowel takes no beat" { expect choices("hmm present hmm", "01") == [[0, 1, 0]] }

test "a line with an unknown word isn't fitted to the beat" {
  expect choices("present zorp present", each("01", "01001", "010101")) == [[0, 0, 0], [0, 0, 1]]
  expect choices("present zorp", "011") == [[0, 0]]
  expect choices("", "01") == [[]]
}
