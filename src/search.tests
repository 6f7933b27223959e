import ./pronunciations

// An option of one syllable, which can take either beat if it's stressed.
fn option(is_stressed: Bool, is_favored: Bool) -> Option {
  stress: pronunciations.Stress = if is_stressed { :primary } else { :unstressed }
  Option { syllables: [Syllable { stress, is_flexible: is_stressed }], is_favored }
}

test "a favored option beats an earlier one that fits more exactly" {
  offer: Offer = [
    option(is_stressed: false, is_favored: false),
    option(is_stressed: true, is_favored: true),
  ]
  expect solve([offer, offer], [:weak, :weak]).map(each => (each.choices, each.cost.unfavored))
    == [([1, 0], 1), ([1, 1], 0)]
}

test "a favored option is passed over if it would stumble" {
  offer: Offer = [
    option(is_stressed: false, is_favored: true),
    option(is_stressed: true, is_favored: false),
  ]
  expect solve([offer, offer], [:strong, :strong]).map(each => (each.choices, each.cost.stumbles))
    == [([1, 0], 1), ([1, 1], 0)]
}
