// Examples of each step by itself. words.tests has the steps together.

fn stems_in(text: Str) -> Text {
  field = Field(text.char_list())
  field.stems.map(stem => field.text(stem)).join(" ")
}

test "a stem ends at a separator or a hyphen, and leaves out its outer marks" {
  expect stems_in("“Yahoo!—w/o,friend(s)”") == "Yahoo w o friend(s"
  expect stems_in("'tis-a.m....1,000") == "tis a.m 1,000"
}

test "a symbol or a name slot is bound to some of its neighbors" {
  expect stems_in("____'ll,❤____,&'ll") == "____'ll ❤____ &'ll"
  expect stems_in("love:____&____,love!❤") == "love ____ & ____ love ❤"
}

test "an 's is bound to its owner, if it has one" {
  expect stems_in("[Name]'s") == "Name]'s"
  expect stems_in("Jr.,'s") == "Jr.,'s"
  expect stems_in("“***'s") == "***'s"
  expect stems_in("love—'s'") == "love s"
  expect stems_in(each("('s", ";;;'s")) == "s"
}

fn could_be_found(word: Str, text: Str) -> Bool {
  field = Field(text.char_list())
  field.possible_words([shapes.shape_of(word)]).any(span => field.text(span) == word)
}

test could_be_found {
  "???", "love,???"      => true
  "???", "love???"       => false
  "???", "love!???"      => false
  ".", "..."             => false
  "-", "--"              => false
  "?.", "?..."           => true
  "friend", "friend(s)"  => false
  "1,000", "1,000,000"   => false
  "-ish", "---ish"       => true
  "-ish", "--ish"        => false
  "-ish!", "--ish!"      => true
  ".com", "...com"       => true
  ".com", "....com"      => false
  "pre-", "pre---"       => true
  "pre-", "pre--"        => false
  "Dr.", "Dr...."        => false
  "/slash", "(/slash)"   => true
  "/slash", "hack/slash" => false
  "x-ray", "love,x-ray"  => true
  "x-ray", "love-x-ray"  => false
  "love-", "love-x-ray"  => false
}
