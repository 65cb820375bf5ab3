// Splits the text of a plan or a draft into lines.
part proofs/lines

// Some editors begin a file with this.
const byte_order_mark = "\u{feff}"

const line_ends = ascii_set("\r\n")

// A line ends at LF, CR LF or a lone CR. What follows the last of those is a line too.
pub spec fn lines_from(text: [u8]) -> [[u8]] {
  decreases text.size

  end = text.find_where(byte => byte == '\r' or byte == '\n') else return [text]
  next = if text[end..].starts_with("\r\n") { end + 2 } else { end + 1 }
  [text[..end]] + lines_from(text[next..])
}

pub spec fn is_one_line(text: [u8]) -> Bool {
  every byte in text { byte != '\r' and byte != '\n' }
}

pub spec fn lines_in(text: [u8]) -> [[u8]] {
  lines_from(text.strip_prefix(byte_order_mark) else text)
}

// `Str.lines` would read on past a lone CR, so a comment that ended in one would hide the next
// line.
pub fn split(text: Str) -> List<Str> {
  claim result == lines_in(text)

  var found = List<Str>(), rest = text.trim_prefix(byte_order_mark)
  while rest.cut_in(line_ends) is (line, some(after)) {
    invariant found + lines_from(rest) == lines_in(text)

    found.push(line)
    rest = if rest[line.size] == '\r' { after.trim_prefix("\n") } else { after }
  }

  found.push(rest)
  found
}
