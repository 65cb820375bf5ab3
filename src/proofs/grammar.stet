// How what a text says follows from what its parts say.
part of grammar

pub proof fn split_at_line(all: [[u8]], index: Int) {
  require 0 <= index < all.size

  spec before = said_by(all[..index])
  spec this = if says_nothing(all[index]) { [] } else { [statement_in(all[index])] }
  spec after = said_by(all[index + 1..])
  claim said_by(all[..index + 1]) == before + this
  claim said_by(all) == before + this + after
  claim separations_among(said_by(all))
    == separations_among(before) + separations_among(this) + separations_among(after)
  claim racks_among(said_by(all)) == racks_among(before) + racks_among(this) + racks_among(after)

  prove all == all[..index] + [all[index]] + all[index + 1..]
}

pub proof fn rack_line_is_among_racks(all: [[u8]], index: Int) {
  require 0 <= index < all.size, not said_by(all).has(none)

  spec words = words_in(all[index])
  claim if words.size > 0 and words[0] == "rack" {
    words.size > 1 and any rack in racks_among(said_by(all)) { rack.name == words[1] }
  }

  split_at_line(all, index)
  if words.size > 0 and words[0] == "rack" {
    prove said_by(all).has(statement_in(all[index]))
    if rack_in(words[1..]) is some(rack) {
      prove racks_among([statement_in(all[index])]) == [rack]
      prove racks_among(said_by(all)).has(rack)
    }
  }
}
