import ./pronunciations

fn said(sounds: Str) -> Pronunciation { pronunciations.parse(sounds.words().list()) }

fn merged(additions: [(Str, Source)]) -> List<Text> {
  var lexicon = Lexicon.new()
  for (sounds, source) in additions { lexicon.add("aunt", said(sounds), source) }
  lexicon.entry("aunt").pronunciations().map(each => each.text())
}

test "house pronunciations come first, whichever list is read first" {
  expected: List<Text> = ["AA1 N T", "AE1 N T"]
  expect merged([("AE1 N T", :dictionary), ("AA1 N T", :house)]) == expected
  expect merged([("AA1 N T", :house), ("AE1 N T", :dictionary)]) == expected
}

test "a pronunciation that the house repeats moves to the front" {
  expect merged([("AE1 N T", :dictionary), ("AA1 N T", :dictionary), ("AA1 N T", :house)])
    == ["AA1 N T", "AE1 N T"]
}

test "a pronunciation is listed once" {
  expect merged([("AE1 N T", each(Source.all)), ("ae1 n t", each(Source.all))]) == ["AE1 N T"]
}

test "a different stress is a different pronunciation" {
  expect merged([("AE1 N T", :house), ("AE0 N T", :house)]).size == 2
}

test "a word that was never added is unknown" { expect Lexicon.new().entry("aunt").is_unknown() }
