// A small dictionary that the tests share.
import ./lexicon { Lexicon }
import ./word_lists

pub const dictionary = """
  A  AH0
  A(1)  EY1
  BIRTHDAY  B ER1 TH D EY2
  CAT  K AE1 T
  DAY  D EY1
  DOG  D AO1 G
  EVERY  EH1 V ER0 IY0
  EVERY(1)  EH1 V R IY0
  HAPPY  HH AE1 P IY0
  HAT  HH AE1 T
  HMM  HH M
  I  AY1
  PEASANT  P EH1 Z AH0 N T
  POTATO  P AH0 T EY1 T OW2
  PRESENT  P R EH1 Z AH0 N T
  PRESENT(1)  P R IY0 Z EH1 N T
  READ  R EH1 D
  READ(1)  R IY1 D
  RED  R EH1 D
  SEED  S IY1 D
  THE  DH AH0
  TOMATO  T AH0 M EY1 T OW2
  WENT  W EH1 N T
  """

pub fn merged(house: Str = "") -> Lexicon {
  var lexicon = Lexicon.new()
  lexicon.merge(word_lists.parse(dictionary), :dictionary)
  lexicon.merge(word_lists.parse(house), :house)
  lexicon
}
