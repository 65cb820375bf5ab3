// Builds the text of a layout or a draft. Whatever isn't added as a statement is a comment, so that
// no name or message can be read back as a rack.
import printf
import ./grammar { is_line_for, statements_in }
import ./statements { Statement }

pub type Writer { pub readonly text: Text = "" }
  claim grammar.is_whole_lines(@text)

pub fn Writer.new() -> Writer {
  claim statements_in(result.text) == []

  Writer {}
}

pub fn Writer.add(edit self, statement: Statement) {
  claim statements_in(@text) == statements_in(old @text) + [statement]

  @add_line(match statement {
    :separation(feet) => statements.separation_line(feet)
    :wind(wind) => statements.wind_line(wind)
    :feature(feature) => statements.feature_line(feature)
    :rack(rack) => statements.rack_line(rack)
  })
}

pub fn Writer.add_comment(edit self, comment: Str) {
  claim statements_in(@text) == statements_in(old @text)

  printable = printf.replace_control_chars(" {comment}")
  prove not grammar.looks_like_two_lines(printable) by {
    spec chars = printable.char_list()
    prove every char in chars { not char.is_unsafe_to_print() }
    prove chars.map(char => Int(u32(char))) == utf8_chars(printable)
  }

  proof grammar.comment_says_nothing(printable)
  @add_line("#{printable}\n")
}

pub fn Writer.add_blank_line(edit self) {
  claim statements_in(@text) == statements_in(old @text)

  @add_line("\n")
}

fn Writer.add_line(edit self, line: Str) {
  proved require grammar.is_line(line)
  claim statements_in(@text)
    == statements_in(old @text) + grammar.said_by([line.bytes[..line.size - 1]])

  proof grammar.line_is_added(@text, line)
  @text += line
}
