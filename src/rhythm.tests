import ./pronunciations

// Each word is given by its stresses alone, as in "10 10" for "happy birthday".
fn scan(words: Str, pattern: Str) -> List<Stumble> {
  var line = List<Syllable>()
  for word in words.words() {
    vowels: List<Text> = word.char_list().map(digit => "AH{digit}")
    line += syllables(pronunciations.parse(vowels.map(vowel => vowel[..])))
  }

  stumbles(line, pattern.bytes.map(digit => if digit == '1' { Beat.strong } else { Beat.weak }))
}

test "a line that matches its pattern has no stumbles" {
  expect scan("0 10 1 01", "010101").is_empty()
}

test "a stressed one-syllable word and a secondary stress can take either beat" {
  expect scan("1 1 12 12", "011011").is_empty()
}

test "an unstressed syllable can take a strong beat only away from its word's stresses" {
  expect scan("100", "101").is_empty()
  expect scan("100", "110") == [:clash(1, 1)]
  expect scan("10", "11") == [:clash(1, 1)]
  expect scan("0", "1") == [:clash(0, 0)]
}

test "a longer word's main stress can't take a weak beat" {
  expect scan("01 10 01", "010101") == [:clash(2, 2), :clash(3, 3)]
}

test "one syllable too many or too few is one stumble, and doesn't upset the rest" {
  expect scan("01 0 01 01", "010101") == [:extra(3)]
  expect scan("01 10 10", "0101010") == [:missing(2, 2)]
}

test "a line that's too short or too long is faulted at its end" {
  expect scan("01", "0101") == [:missing(2, 2), :missing(2, 3)]
  expect scan("01 01", "01") == [:extra(2), :extra(3)]
  expect scan("", "1") == [:missing(0, 0)]
}

fn is_suitable(syllable: Syllable, beat: Beat) -> Bool {
  syllable.is_flexible or (syllable.stress == :unstressed) == (beat == :weak)
}

// Tries every way to line the two up.
fn fewest_stumbles(line: [Syllable], beats: [Beat]) -> Int {
  if line.is_empty() or beats.is_empty() { return line.size + beats.size }
  on_beat = fewest_stumbles(line[1..], beats[1..])
    + if is_suitable(line[0], beats[0]) { 0 } else { 1 }
  min(on_beat, 1 + min(fewest_stumbles(line[1..], beats), fewest_stumbles(line, beats[1..])))
}

type ShortLine = List<Syllable> where it.size <= 7
type ShortPattern = List<Beat> where it.size <= 7

test "the stumbles are the fewest, and mending them mends the line" (
  line: ShortLine,
  beats: ShortPattern,
) {
  found = stumbles(line, beats)
  expect found.size == fewest_stumbles(line, beats)

  var mended: List<Syllable> = copy line
  either = Syllable { stress: :secondary, is_flexible: true }
  for stumble in reverse found {
    match stumble {
      :clash(at, _) => mended[at] = either
      :extra(at) => _ = mended.remove(at)
      :missing(at, _) => mended.insert(at, either)
    }
  }

  expect mended.size == beats.size
  for at, beat in beats { expect is_suitable(mended[at], beat) }
}
