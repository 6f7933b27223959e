// A small dictionary that the tests share.
import ./lexicon { Lexicon }
import ./word_lists

// Its "the" is never stressed, since many tests need a word that can't take a strong beat.
pub const dictionary = """
  'TIS  T IH1 Z
  A  AH0
  A(1)  EY1
  A.M.  EY2 EH1 M
  ALL  AO1 L
  AND  AH0 N D
  AND(1)  AE1 N D
  AS  AE1 Z
  AS(1)  EH1 Z
  BIRTHDAY  B ER1 TH D EY2
  BRIGHT  B R AY1 T
  BRING  B R IH1 NG
  CARD  K AA1 R D
  CAT  K AE1 T
  CHEER  CH IH1 R
  DAY  D EY1
  DEAR  D IH1 R
  DOG  D AO1 G
  EVERY  EH1 V ER0 IY0
  EVERY(1)  EH1 V R IY0
  FINE  F AY1 N
  FIRE  F AY1 ER0
  FIRE(1)  F AY1 R
  FOR  F AO1 R
  FOR(1)  F ER0
  FRIEND  F R EH1 N D
  HAPPY  HH AE1 P IY0
  HAT  HH AE1 T
  HE  HH IY1
  HIGHER  HH AY1 ER0
  HMM  HH M
  HOME  HH OW1 M
  HOPE  HH OW1 P
  I  AY1
  IN  IH0 N
  IN(1)  IH1 N
  IN.  IH1 N CH
  IS  IH1 Z
  IS(1)  IH0 Z
  JOY  JH OY1
  LOVE  L AH1 V
  ME  M IY1
  MOM  M AA1 M
  MOM'S  M AA1 M Z
  MOTHER  M AH1 DH ER0
  MY  M AY1
  NAME  N EY1 M
  NEED  N IY1 D
  O  OW1
  OTHER  AH1 DH ER0
  OUR  AW1 ER0
  OUR(1)  AW1 R
  PEASANT  P EH1 Z AH0 N T
  PLEASANT  P L EH1 Z AH0 N T
  POTATO  P AH0 T EY1 T OW2
  PRESENT  P R EH1 Z AH0 N T
  PRESENT(1)  P R IY0 Z EH1 N T
  READ  R EH1 D
  READ(1)  R IY1 D
  RED  R EH1 D
  S  EH1 S
  SAY  S EY1
  SEED  S IY1 D
  SEND  S EH1 N D
  SENT  S EH1 N T
  SPECIAL  S P EH1 SH AH0 L
  SUN  S AH1 N
  SWEET  S W IY1 T
  TAKE  T EY1 K
  THE  DH AH0
  THIS  DH IH1 S
  THIS(1)  DH IH0 S
  TO  T UW1
  TO(1)  T IH0
  TO(2)  T AH0
  TODAY  T AH0 D EY1
  TODAY(1)  T UW0 D EY1
  TOMATO  T AH0 M EY1 T OW2
  TRUE  T R UW1
  W  D AH1 B AH0 L Y UW0
  WAY  W EY1
  WE  W IY1
  WENT  W EH1 N T
  WHAM  W AE1 M
  WISH  W IH1 SH
  WISHING  W IH1 SH IH0 NG
  WITH  W IH1 DH
  WITH(1)  W IH1 TH
  WITH(2)  W IH0 TH
  WITH(3)  W IH0 DH
  WONDERFUL  W AH1 N D ER0 F AH0 L
  X-RAY  EH1 K S R EY2
  YAHOO  Y AA1 HH UW0
  YEAR  Y IH1 R
  YOU  Y UW1
  YOUR  Y AO1 R
  YOUR(1)  Y UH1 R
  """

pub fn lexicon_of(dictionary_list: Str, house_list: Str) -> Lexicon {
  var lexicon = Lexicon.new()
  lexicon.merge(word_lists.parse(dictionary_list), :dictionary)
  lexicon.merge(word_lists.parse(house_list), :house)
  lexicon
}

pub fn merged(house: Str = "") -> Lexicon { lexicon_of(dictionary, house) }
