#!/bin/sh
# Runs the built program on a dictionary as large as CMU's, and on very long verses and lines.
set -e

awk 'BEGIN {
  for (n = 0; n < 135000; n++) {
    print "W" n "  K AH0 L EY1 T"
    if (n % 10 == 0) print "W" n "(1)  K AA1 L AH0 T"
  }
}' > dictionary
awk 'BEGIN { for (n = 0; n < 135000; n += 10) print "w" n "  K AA1 L AH0 T" }' > house

"$PROGRAM" merge -d dictionary -H house > merged
test "$(wc -l < merged)" -eq 148500
"$PROGRAM" merge -d merged -H house | cmp - merged

# Every word here has two pronunciations, and only the dictionary's fits.
awk 'BEGIN {
  for (n = 0; n < 20000; n++) {
    if (n % 4 == 0) print "@ 01010101 ABAB"
    print "w" (n % 13500 * 10) " w10 w20 w30"
  }
}' > cards
"$PROGRAM" check -d dictionary -H house cards > report
test "$(tail -n 1 report)" = "20,000 lines: 0 stumbles, 0 missed rhymes, 0 unknown words"

# One line has 2^500 readings, and one rhyme has 10,000 lines.
awk 'BEGIN {
  printf "@ "; for (n = 0; n < 500; n++) printf "01"; print " X"
  for (n = 0; n < 500; n++) printf "w10 "; print ""
  printf "@ 01 "; for (n = 0; n < 10000; n++) printf "A"; print ""
  for (n = 0; n < 10000; n++) print "w" n
}' | "$PROGRAM" check -d dictionary -H house > report
test "$(tail -n 1 report)" = "10,001 lines: 0 stumbles, 0 missed rhymes, 0 unknown words"

# Each of these lines has 1,000 forms to try, and fits 01010101 best.
awk 'BEGIN {
  print "@ (|0|1|10|01)(11|01)(|0|1|11|00)(11|01)(|0|1|10|01)(0) ABAB"
  for (n = 0; n < 400; n++) print "w1 w10 w2 w" (n * 10 + 1)
}' | "$PROGRAM" check -d dictionary > report
test "$(grep -c 'read as 01010101$' report)" -eq 400

# Of this line's 1,000 small words, each "to" goes back to its first way, and no "and" can.
printf 'to  T UW1\nto(1)  T AH0\nand  AH0 N D\nand(1)  AE1 N D\n' > small
awk 'BEGIN {
  printf "@ "; for (n = 0; n < 500; n++) printf "01"; print " X"
  for (n = 0; n < 500; n++) printf "to and "; print ""
}' | "$PROGRAM" check -d small > report
test "$(grep -c 'say ' report)" -eq 500
test "$(grep -c 'say "and" as AE1 N D$' report)" -eq 500

# One line joins 40,000 listed words without a space, and another has runs of 200,000 marks.
printf 'Yahoo!!  Y UW1\nw/o  W OW1\n???  N EY1 M\n' > marked
awk 'BEGIN {
  print "@ 1 X"
  for (n = 0; n < 20000; n++) printf "Yahoo!!--w/o,"; print "____"
  for (n = 0; n < 200000; n++) printf "("; printf "s)he"
  for (n = 0; n < 200000; n++) printf "."; printf "???,Yahoo"
  for (n = 0; n < 200000; n++) printf "!"; print ""
}' | "$PROGRAM" check -d small -H marked > report || test $? -eq 1
grep -qx '2 lines: 0 stumbles, 0 missed rhymes, 2 unknown words' report
grep -qxF '    3 -  (s)he  ???  Yahoo!!' report
