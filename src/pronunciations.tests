fn said(sounds: Str) -> Pronunciation { parse(sounds.words().list()) }

test "each stress digit marks a syllable" {
  expect said("B ER1 TH D EY2").stresses() == [:primary, :secondary]
  expect said("DH AH0").stresses() == [:unstressed]
  expect said("Y UW1").stresses() == [:primary]
  expect said("HH M").stresses().is_empty()
}

test "case doesn't make a different pronunciation" {
  expect said("k ae1 t") == said("K AE1 T")
  expect said("k ae1 t").text() == "K AE1 T"
  expect said("K Ae1 t") == said("K AE1 T")
  expect said("ae1 T") == said("AE1 T")
  expect said("hh M") == said("HH M")
}

test "other alphabets are refused" {
  expect said(
    each("b I1 N", "k æ1 t", "tʃ aɪ1 m", "j oy1", "y oo1", "L AA1 KH", "k \{1 t")
  ) fails :unknown(_)
}

test "a slip that would change the syllable count is refused" {
  expect said("HH AE1 P IY") fails :vowel_without_stress("IY")
  expect said("K AE3 T") fails :unknown("AE3")
  expect said("K AE11 T") fails :unknown("AE11")
  expect said("K AE1T") fails :unknown("AE1T")
  expect said("K AE0 1 T") fails :unknown("1")
  expect said("like cat") fails :unknown("like")
  expect said("N AE1 N0 AH0") fails :consonant_with_stress("N0")
}

test "a vowel whose digit was mistyped is refused" {
  expect said("N AE1 N AHO") fails :unknown("AHO")
  expect said("N AEl N AH0") fails :unknown("AEl")
  expect said("n ae1 n əO") fails :unknown("əO")
}

test "no slip of one key on a vowel's digit loses its syllable" {
  key = Char(u8(each(33..127)))
  pronunciation = said("N AE1 N {each(arpabet_vowels)}{key}") catch _ { return }
  expect pronunciation.stresses().size == 2 and key is '0'..='2'
}

test "a second word isn't taken for a sound" {
  expect said("ann M EH1 R IY0 AE1 N") fails :unknown("ann")
  expect said("ANN M EH1 R IY0 AE1 N") fails :unknown("ANN")
  expect said("LYNN M EH1 R IY0 L IH1 N") fails :unknown("LYNN")
  expect said("ann m ɛ1 r i0 æ1 n") fails :unknown("ann")
  expect said("Jr JH AA1 N JH UW1 N Y ER0") fails :unknown("Jr")
}

// The claims on Sound use the program's own lists, so this has the owner's.
test "just the 39 sounds are accepted, in any case, and only a vowel has a digit" {
  vowels = "AA AE AH AO AW AY EH ER EY IH IY OW OY UH UW".words().list()
  consonants = "B CH D DH F G HH JH K L M N NG P R S SH T TH V W Y Z ZH".words().list()
  letters =
    "ABCDEFGHIJKLMNOPQRSTUVWXYZabcdefghijklmnopqrstuvwxyzəæ.@".char_list().map(letter => "{letter}")
  digit = each("", "0", "1", "2", "3", "11")
  for name in letters + letters.flat_map(first => letters.map(second => first + second)) {
    sounds = "AH0 {name}{digit}"
    capitals = name.upper_ascii()
    if (digit == "" and consonants.has(capitals))
        or (digit is "0" | "1" | "2" and vowels.has(capitals)) {
      expect said(sounds).text() == sounds.upper_ascii()
    } else {
      expect said(sounds) fails _
    }
  }
}
