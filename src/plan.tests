import ./fallout { Setup }

const site_lines = "separation 50\nspectators lawn -500,0 500,0\nbuilding barn 0,900 9,900 9,909\n"
const rack_a = "rack A at 0,300 caliber 3 bearing 0 angle 5\n"
const rack_b = "rack B at 10.5,500 caliber 6 bearing 22.5 angle 40\n"

test "a plan is written back as it was read" {
  text = site_lines + each(rack_a, rack_b + rack_a)
  expect parse(text).format().text == text
}

test "crowd areas may overlap anything, and keep their place among the other features" {
  text = "separation 50\ncrowd barn 0,900 9,900 9,909\nspectators lawn -500,0 500,0\n"
    + "crowd lawn 0,-9 900,0 0,999\nbuilding barn 0,900 9,900 9,909\n{rack_a}"
  expect parse(text).format().text == text
}

test "winds may stand anywhere, and are written after the separation, in order" {
  text = "wind from any speed 8.0\n{site_lines}wind from 360 speed 0\n{rack_a}"
    + "wind from 22.50 speed 60\nwind from any speed 8"
  winds = "wind from any speed 8\nwind from 360 speed 0\nwind from 22.5 speed 60\n"
    + "wind from any speed 8\n"
  expect parse(text).format().text == site_lines.replace("50\n", "50\n{winds}") + rack_a
}

test "racks may come first, and comments, CR LF and a byte-order mark are ignored" {
  text = "\u{feff}# The show\n\n{rack_a}{site_lines}".replace("\n", "\r\n")
  expect parse(text) == parse(site_lines + rack_a)
}

test "a plan needs one separation, a spectator line or a crowd area, and a rack" {
  expect parse("") fails :no_separation
  expect parse("spectators lawn 0,0 1,0") fails :no_separation
  expect parse("separation 5\nbuilding barn 0,0 1,0 1,1") fails :no_spectators_or_crowd
  expect parse("separation 5\ncrowd lawn 0,0 1,0 1,1\n{rack_a}") succeeds
  expect parse(site_lines) fails :no_racks
  expect parse(site_lines + "separation 1") fails :bad_line(4, "the separation is given twice")
}

test "two racks can't share a name" {
  expect parse(site_lines + rack_a + rack_a) fails :bad_line(5, "there's already a rack A")
}

test "a mistake is reported with its line" {
  expect parse("# The show\n\nrack A") fails :bad_line(3, _)
}

test "a damaged plan is refused, or else reads back the same" (position: u16, new_byte: u8?) {
  var bytes = copy (site_lines + rack_a + rack_b).bytes
  index = Int(position) % bytes.size
  if new_byte is some(byte) { bytes[index] = byte } else { bytes.truncate(index) }

  plan = parse(bytes.utf8_lossy()) catch _ { return }
  expect parse(plan.format().text) == plan
}

test "a comment ends with its line, however that ends" {
  end = each("\n", "\r\n", "\r", "\n\r", "\r\r\n")
  expect parse("# site{end}{site_lines}{rack_a.trim()} # ok{end}{rack_b}")
    == parse(site_lines + rack_a + rack_b)
}

test "each kind of line ending counts as one line" {
  expect parse("# one\r# two\r\n# three\nrack A") fails :bad_line(4, _)
}

test "a comment that may look like two lines is refused" {
  mark = each("\u{b}", "\u{c}", "\u{85}", "\u{2028}", "\u{2029}")
  expect parse("{site_lines}{rack_a.trim()} # ok{mark}{rack_b}") fails :bad_line(
    4,
    "a comment has a character that some editors show as a line break",
  )
}

table LineEnd | text: Str {
  lf          | "\n"
  cr_lf       | "\r\n"
  cr          | "\r"
}

data WrittenRack { setup: Setup, comment: Text?, end: LineEnd }

// The characters at which Unicode says that a line has to break.
fn is_line_break(char: Char) -> Bool { char is '\n'..='\r' | '\u{85}' | '\u{2028}' | '\u{2029}' }

test "every rack is read, whatever the comments and line endings" (written: List<WrittenRack>) {
  var text = Text(site_lines), racks = List<Rack>()
  for i, WrittenRack { setup, comment, end } in written {
    racks.push(Rack { name: "R{i}", setup })
    text += statements.rack_line(racks[i]).trim()
    if comment is some(words) {
      text += "#"
      for char in words.chars {
        if not is_line_break(char) { text.push_char(char) }
      }
    }

    text += end.text
  }

  if racks.is_empty() {
    expect parse(text) fails :no_racks
  } else {
    expect parse(text).racks == racks
  }
}
