// How what a text says follows from what its parts say.
part of grammar

pub proof fn split_at_line(all: [[u8]], index: Int) {
  require 0 <= index < all.size

  spec before = said_by(all[..index])
  spec this = if says_nothing(all[index]) { [] } else { [statement_in(all[index])] }
  spec after = said_by(all[index + 1..])
  claim said_by(all[..index + 1]) == before + this
  claim said_by(all) == before + this + after
  claim separations_among(said_by(all))
    == separations_among(before) + separations_among(this) + separations_among(after)
  claim winds_among(said_by(all)) == winds_among(before) + winds_among(this) + winds_among(after)
  claim features_among(said_by(all))
    == features_among(before) + features_among(this) + features_among(after)
  claim racks_among(said_by(all)) == racks_among(before) + racks_among(this) + racks_among(after)

  prove all == all[..index] + [all[index]] + all[index + 1..]
}

pub proof fn rack_line_is_among_racks(all: [[u8]], index: Int) {
  require 0 <= index < all.size, not said_by(all).has(none)

  spec words = words_in(all[index])
  claim if words.size > 0 and words[0] == "rack" {
    words.size > 1 and any rack in racks_among(said_by(all)) { rack.name == words[1] }
  }

  split_at_line(all, index)
  if words.size > 0 and words[0] == "rack" {
    prove said_by(all).has(statement_in(all[index]))
    if rack_in(words[1..]) is some(rack) {
      prove racks_among([statement_in(all[index])]) == [rack]
      prove racks_among(said_by(all)).has(rack)
    }
  }
}

proof fn words_read_back(words: [[u8]]) {
  require words.size > 0, every word in words { is_word(word) }
  decreases words.size

  spec line = words.join(" ")
  claim line.word_list() == words
  claim line.size > 0
    and line[0] == words[0][0]
    and every byte in line { byte >= ' ' and byte != '#' }

  if words.size > 1 { words_read_back(words[1..]) }
}

pub proof fn words_make_line(words: [[u8]], statement: Statement) {
  require words.size > 0, every word in words { is_word(word) }
  require statement_of(words) == statement
  claim is_line_for(words.join(" ") + "\n", [statement])

  words_read_back(words)
  line = words.join(" ")
  prove not line.has('#')
  prove words_in(line) == words and not has_bad_comment(line)
  prove (line + "\n")[..line.size] == line
  prove line[0] < 128
  prove is_line(line + "\n")
  prove said_by([line]) == [statement]
}

pub proof fn comment_says_nothing(comment: [u8]) {
  require lines.is_one_line(comment), not looks_like_two_lines(comment)
  claim is_line_for("#" + comment + "\n", [])
}

pub proof fn line_is_added(text: [u8], line: [u8]) {
  require is_whole_lines(text), is_line(line)

  spec content = line[..line.size - 1]
  claim is_whole_lines(text + line)
  claim statements_in(text + line) == statements_in(text) + said_by([content])

  prove line == content + "\n"
  lines.line_is_added(text, content)
  prove lines_in(text) == lines.lines_from(text)
  prove lines_in(text + line) == lines.lines_from(text + line)
  before = lines_in(text)[..lines_in(text).size - 1]
  prove says_nothing([])
  prove lines_in(text) == before + [[]]
  prove said_by(lines_in(text)) == said_by(before)
  prove said_by(before + [content, []]) == said_by(before) + said_by([content])
}
