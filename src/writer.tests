import ./lines

test "a comment is one line that says nothing, whatever is in it" (before: Text, after: Text) {
  var writer = Writer()
  writer.add_comment(before + each("", "\n", "\r", "\u{2028}") + "separation 0" + after)
  expect lines.split(writer.text) is [line, ""] and statements.parse(line) is none
}

test "lines come out in the order that they were added" {
  var writer = Writer()
  writer.add_comment("The show")
  writer.add_blank_line()
  writer.add(:separation(12.5))
  expect writer.text == "# The show\n\nseparation 12.5\n"
}
