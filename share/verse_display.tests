test "a scroll has just the letters" {
  expect as_in_scroll("הָאָֽרֶץ׃") == "הארץ" and as_in_scroll("בָּרָ֣א") == "ברא"

  // Text that's copied from a PDF often has one character for a letter and its point.
  expect as_in_scroll("\u{fb31}\u{fb2a}\u{fb4b}ם") == "בשום"
}
