// Examples of each step by itself. words.tests has the steps together.

fn stems_in(text: Str) -> Text {
  field = Field(text.char_list())
  field.stems.map(stem => field.text(stem)).join(" ")
}

test "a stem ends at a separator or a hyphen, and leaves out its outer marks" {
  expect stems_in("“Yahoo!—w/o,friend(s)”") == "Yahoo w o friend(s"
  expect stems_in("'tis-a.m....1,000") == "tis a.m 1,000"
}
