// Runs the real main on verses whose words have marks in or around them.
import server/scenarios
import ./tool { expect_report }

test "a full-width symbol is a word" with scenarios {
  card = """
    @ 101 X Wide symbols
    you ＆ me
    you ％ me
    """

  report = """
    -:1: Wide symbols
        2 -  you  ＆  me
             1    0   1
        3 -  you  ％  me
             1    ?   1
             rhythm not checked: the line has an unknown word

    2 lines: 0 stumbles, 0 missed rhymes, 1 unknown word

    ;;; Copy these to your house list, and add their sounds.
    ％
    """

  expect_report(card, report, exit_code: 1, house: "＆  AH0 N D")
}

test "a name slot is an unknown word" with scenarios {
  card = """
    @ 0101 X Slots
    Dear ____, we love you
    We love you, ___!
    We _love_ you, __dear__
    *** We love you, dear ***
    """

  report = """
    -:1: Slots
        2 -  Dear  ____  we  love  you
             1     ?     1   1     1
             rhythm not checked: the line has an unknown word
        3 -  We  love  you  ___
             1   1     1    ?
             rhythm not checked: the line has an unknown word
        4 -  We  love  you  dear
             1   1     1    1
        5 -  We  love  you  dear
             1   1     1    1

    4 lines: 0 stumbles, 0 missed rhymes, 2 unknown words

    ;;; Copy these to your house list, and add their sounds.
    ____
    ___
    """

  expect_report(card, report, exit_code: 1)
}

test "a word with marks before its 's stays whole" with scenarios {
  card = """
    @ 101 X Whose day
    [Name]'s day
    Wham!’s day
    *Mom*'s day
    ____'s day
    """

  report = """
    -:1: Whose day
        2 -  [Name]'s  day
             ?         1
             rhythm not checked: the line has an unknown word
        3 -  Wham!'s  day
             ?        1
             rhythm not checked: the line has an unknown word
        4 -  Mom*'s  day
             ?       1
             rhythm not checked: the line has an unknown word
        5 -  ____'s  day
             ?       1
             rhythm not checked: the line has an unknown word

    4 lines: 0 stumbles, 0 missed rhymes, 4 unknown words

    ;;; Copy these to your house list, and add their sounds.
    [name]'s
    wham!'s
    mom*'s
    ____'s
    """

  expect_report(card, report, exit_code: 1)
}

test "an unknown word keeps a bracket whose partner is inside it" with scenarios {
  card = """
    @ 01 X Brackets
    Dear friend(s),
    (dear friend(s))
    (s)he
    Dear (Zed)
    Dear mom(s)
    """

  report = """
    -:1: Brackets
        2 -  Dear  friend(s)
             1     ?
             rhythm not checked: the line has an unknown word
        3 -  dear  friend(s)
             1     ?
             rhythm not checked: the line has an unknown word
        4 -  (s)he
             ?
             rhythm not checked: the line has an unknown word
        5 -  Dear  Zed
             1     ?
             rhythm not checked: the line has an unknown word
        6 -  Dear  mom(s
             1     1

    5 lines: 0 stumbles, 0 missed rhymes, 3 unknown words

    ;;; Copy these to your house list, and add their sounds.
    friend(s)
    (s)he
    zed
    """

  expect_report(card, report, exit_code: 1, house: "mom(s  M AA1 M Z")
}

test "a listed word may be all marks" with scenarios {
  card = """
    @ 10101 X Listed slots
    Dear ____, we love you
    Dear ???, we love you???
    Dear ______, we love you
    """

  report = """
    -:1: Listed slots
        2 -  Dear  ____  we  love  you
             1     1     1   1     1
        3 -  Dear  ???  we  love  you
             1     1    1   1     1
        4 -  Dear  ______  we  love  you
             1     ?       1   1     1
             rhythm not checked: the line has an unknown word

    3 lines: 0 stumbles, 0 missed rhymes, 1 unknown word

    ;;; Copy these to your house list, and add their sounds.
    ______
    """

  expect_report(card, report, exit_code: 1, house: "____  N EY1 M\n???  N EY1 M")
}

test "a listed word keeps all of its marks" with scenarios {
  card = """
    @ 0101 X Two marks
    Yahoo!! we say
    We say, “Yahoo!!!”
    @ 1001 X One mark
    Yahoo! we say
    """

  report = """
    -:1: Two marks
        2 -  Yahoo!!  we  say
             01       1   1
        3 -  We  say  Yahoo!!
             1   1    01

    -:4: One mark
        5 -  Yahoo!  we  say
             10      1   1

    3 lines: 0 stumbles, 0 missed rhymes, 0 unknown words
    """

  expect_report(card, report, exit_code: 0, house: "Yahoo!  Y AA1 HH UW0\nYahoo!!  Y AA0 HH UW1")
}

test "a listed word keeps its marks when it's joined to its neighbor" with scenarios {
  card = """
    @ 0101 X Joined
    Yahoo!—we say
    Yahoo!--we say
    Yahoo!...we say
    Yahoo!,we say
    We say…Yahoo!
    We say/Yahoo!
    w/o—we say
    """

  report = """
    -:1: Joined
        2 -  Yahoo!  we  say
             01      1   1
        3 -  Yahoo!  we  say
             01      1   1
        4 -  Yahoo!  we  say
             01      1   1
        5 -  Yahoo!  we  say
             01      1   1
        6 -  We  say  Yahoo!
             1   1    01
        7 -  We  say  Yahoo!
             1   1    01
        8 -  w/o  we  say
             01   1   1

    7 lines: 0 stumbles, 0 missed rhymes, 0 unknown words
    """

  expect_report(card, report, exit_code: 0, house: "Yahoo!  Y AA0 HH UW1\nw/o  W IH0 TH AW1 T")
}

test "an apostrophe, a full stop or a hyphen is kept only as the lists call for" with scenarios {
  house = "Sun.  S AH1 N D EY2"
  card = """
    @ 01 X Marks at the ends
    ‘’Tis love’
    true-love
    a.m.,
    the sun.
    @ 10 X
    x-ray
    Sun.
    love in.
    """
  report = """
    -:1: Marks at the ends
        2 -  'Tis  love
             1     1
        3 -  true  love
             1     1
        4 -  a.m.
             21
        5 -  the  sun.
             0    1
             say "sun." as S AH1 N

    -:6: untitled
        7 -  x-ray
             12
        8 -  Sun.
             12
        9 -  love  in
             1     0

    7 lines: 0 stumbles, 0 missed rhymes, 0 unknown words
    """
  expect_report(card, report, exit_code: 0, house: house)
}

test "a variant number, an 's after a comma and other odd marks are read as the limits say"
    with scenarios {
  house = "w/  W IH1 DH\n1,000  TH AW1 Z AH0 N D\nJr.  JH UW1 N Y ER0"
  card = """
    @ 01 X Odd marks
    take(2)
    Jr.,'s day
    love † you
    w/love
    1,000,000 1,000
    love.”We
    """
  report = """
    -:1: Odd marks
        2 -  take(2
             ?
             rhythm not checked: the line has an unknown word
        3 -  Jr.,'s  day
             ?       1
             rhythm not checked: the line has an unknown word
        4 -  love  you
             1     1
        5 -  w/  love
             1   1
        6 -  1,000,000  1,000
             ?          10
             rhythm not checked: the line has an unknown word
        7 -  love.”We
             ?
             rhythm not checked: the line has an unknown word

    6 lines: 0 stumbles, 0 missed rhymes, 4 unknown words

    ;;; Copy these to your house list, and add their sounds.
    take(2
    jr.,'s
    1,000,000
    love.”we
    """
  expect_report(card, report, exit_code: 1, house: house)
}
