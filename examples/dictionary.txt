;;; Just enough words for cards.txt, in the CMU Pronouncing Dictionary's format.
A  AH0
A(1)  EY1
AND  AH0 N D
AND(1)  AE1 N D
BIRTHDAY  B ER1 TH D EY2
CARD  K AA1 R D
DAY  D EY1
DEAR  D IH1 R
EVERY  EH1 V ER0 IY0
EVERY(1)  EH1 V R IY0
FOR  F AO1 R
FOR(1)  F ER0
HAPPY  HH AE1 P IY0
HERE'S  HH IH1 R Z
LOVE  L AH1 V
NEED  N IY1 D
PRESENT  P R EH1 Z AH0 N T
PRESENT(1)  P R IY0 Z EH1 N T
READ  R EH1 D
READ(1)  R IY1 D
SENT  S EH1 N T
THE  DH AH0
THE(1)  DH IY0
TO  T UW1
TO(1)  T AH0
WE  W IY1
WITH  W IH1 DH
YOU  Y UW1
