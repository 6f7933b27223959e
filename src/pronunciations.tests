fn said(sounds: Str) -> Pronunciation { parse(sounds.words().list()) }

test "each stress digit marks a syllable" {
  expect said("B ER1 TH D EY2").stresses() == [:primary, :secondary]
  expect said("DH AH0").stresses() == [:unstressed]
  expect said("HH M").stresses().is_empty()
}

test "case doesn't make a different pronunciation" {
  expect said("k ae1 t") == said("K AE1 T")
  expect said("k ae1 t").text() == "K AE1 T"
}

test "sounds needn't be ARPAbet's" { expect said("k æ1 t").stresses() == [:primary] }

test "a slip that would change the syllable count is refused" {
  expect said("HH AE1 P IY") fails :vowel_without_stress("IY")
  expect said("K AE3 T") fails :malformed("AE3")
  expect said("K AE11 T") fails :malformed("AE11")
  expect said("K AE1T") fails :malformed("AE1T")
  expect said("K AE0 1 T") fails :malformed("1")
  expect said("like cat") fails :no_syllables
}
