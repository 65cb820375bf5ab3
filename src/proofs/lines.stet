// How a text's lines change when one more is written.
part of lines

// The new line takes the place of the empty one after the last LF.
pub proof fn line_is_added(text: [u8], line: [u8]) {
  require text.size == 0 or text[text.size - 1] == '\n', is_one_line(line)
  decreases text.size

  spec before = lines_from(text)
  claim before.size > 0 and before[before.size - 1] == []
  claim lines_from(text + line + "\n") == before[..before.size - 1] + [line, []]

  if text.find_where(byte => byte == '\r' or byte == '\n') is some(end) {
    next = if text[end..].starts_with("\r\n") { end + 2 } else { end + 1 }
    line_is_added(text[next..], line)
  }
}
