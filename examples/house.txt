;;; Our own words, and our own ways of saying the dictionary's.
nana  N AE1 N AH0
every  EH1 V R IY0
