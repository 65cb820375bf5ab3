// What the text of a plan or a draft means. Only claims use this, so it's kept apart from the code
// that reads and writes that text.
import ./calibers { AimAngle, Degrees, Inches }
import ./fallout { Bearing, PlanCoordinate, Setup }
import ./geometry { Feet, Point }
import ./lines { lines_in }
import ./plan { Plan }
import ./site { Feature, Kind, Name, Separation }
import ./statements { Rack, Statement }
import ./winds { Mph, Speed, Wind }

part proofs/grammar

// No text or list in memory is longer than this.
const max_size = 1 << 48

pub spec fn number_in<D: Decimal>(word: [u8]) -> D? {
  if word.size <= max_size and is_utf8(word) { D.read(word) } else { none }
}

pub spec fn name_in(word: [u8]) -> Name? {
  if word.size <= max_size and is_utf8(word) and site.is_name(word) { Name(word) } else { none }
}

// X,Y
pub spec fn point_in(word: [u8]) -> Point? {
  (east, some(north)) = word.cut(',') else return none
  Point {
    x: try PlanCoordinate.of(try number_in<Feet>(east)),
    y: try PlanCoordinate.of(try number_in<Feet>(north)),
  }
}

// NAME at X,Y caliber INCHES bearing DEGREES angle DEGREES
pub spec fn rack_in(words: [[u8]]) -> Rack? {
  if words.size != 9 { return none }
  if [words[1], words[3], words[5], words[7]] != ["at", "caliber", "bearing", "angle"] {
    return none
  }

  position = try point_in(words[2])
  setup = Setup {
    x: try PlanCoordinate.of(position.x),
    y: try PlanCoordinate.of(position.y),
    caliber: try calibers.of_size(try number_in<Inches>(words[4])),
    bearing: try Bearing.of(try number_in<Degrees>(words[6])),
    angle: try AimAngle.of(try number_in<Degrees>(words[8])),
  }

  Rack { name: try name_in(words[0]), setup }
}

// NAME X,Y X,Y ...
pub spec fn feature_in(kind: Kind, words: [[u8]]) -> Feature? {
  if not 1 + kind.min_points <= words.size <= max_size or words[0].has(',') { return none }
  if words[1..].any(word => point_in(word) is none) { return none }
  Feature {
    kind,
    name: try name_in(words[0]),
    points: words[1..].map(word => point_in(word) else Point { x: 0, y: 0 }),
  }
}

// FEET
pub spec fn separation_in(words: [[u8]]) -> Separation? {
  if words.size == 1 { Separation.of(try number_in<Feet>(words[0])) } else { none }
}

// from DEGREES speed MPH, or from any speed MPH
pub spec fn wind_in(words: [[u8]]) -> Wind? {
  if words.size != 4 or words[0] != "from" or words[2] != "speed" { return none }
  speed = try Speed.of(try number_in<Mph>(words[3]))
  if words[1] == "any" { return Wind { from: none, speed } }
  Wind { from: try Bearing.of(try number_in<Degrees>(words[1])), speed }
}

// The words before any comment.
pub spec fn words_in(line: [u8]) -> [[u8]] { line.cut('#').0.word_list() }

pub spec fn looks_like_two_lines(comment: [u8]) -> Bool {
  any code in utf8_chars(comment) { code is 0xb | 0xc | 0x85 | 0x2028 | 0x2029 }
}

pub spec fn has_bad_comment(line: [u8]) -> Bool {
  line.cut('#').1 is some(comment) and looks_like_two_lines(comment)
}

pub spec fn says_nothing(line: [u8]) -> Bool {
  words_in(line).size == 0 and not has_bad_comment(line)
}

pub spec fn statement_of(words: [[u8]]) -> Statement? {
  keyword = try words.first()
  if keyword == "rack" { return :rack(try rack_in(words[1..])) }
  if keyword == "separation" { return :separation(try separation_in(words[1..])) }
  if keyword == "wind" { return :wind(try wind_in(words[1..])) }
  if keyword == "spectators" { return :feature(try feature_in(:spectators, words[1..])) }
  if keyword == "building" { return :feature(try feature_in(:building, words[1..])) }
  if keyword == "crowd" { return :feature(try feature_in(:crowd, words[1..])) }
  none
}

// This is none if the line says nothing, or has a mistake.
pub spec fn statement_in(line: [u8]) -> Statement? {
  if has_bad_comment(line) { none } else { statement_of(words_in(line)) }
}

// What these lines say, in order. A line that has a mistake is none.
pub spec fn said_by(some_lines: [[u8]]) -> [Statement?] {
  some_lines.flat_map(line => if says_nothing(line) { [] } else { [statement_in(line)] })
}

pub spec fn statements_in(text: [u8]) -> [Statement?] { said_by(lines_in(text)) }

pub spec fn separations_among(said: [Statement?]) -> [Separation] {
  said.flat_map(each => if each is some(:separation(feet)) { [feet] } else { [] })
}

pub spec fn winds_among(said: [Statement?]) -> [Wind] {
  said.flat_map(each => if each is some(:wind(wind)) { [wind] } else { [] })
}

pub spec fn features_among(said: [Statement?]) -> [Feature] {
  said.flat_map(each => if each is some(:feature(feature)) { [feature] } else { [] })
}

pub spec fn racks_among(said: [Statement?]) -> [Rack] {
  said.flat_map(each => if each is some(:rack(rack)) { [rack] } else { [] })
}

// Whether the text has no mistake, and has a line for each part of the plan and for nothing else.
pub spec fn describes(text: [u8], plan: Plan) -> Bool {
  said = statements_in(text)
  not said.has(none)
    and separations_among(said) == [plan.site.separation]
    and winds_among(said) == plan.site.winds
    and features_among(said) == plan.site.features
    and racks_among(said) == plan.racks
}

// Whether these bytes are read as one word, wherever they stand.
pub spec fn is_word(word: [u8]) -> Bool {
  word.size > 0 and every byte in word { byte > ' ' and byte != '#' }
}

// Whether the text is empty or ends with LF, and has no byte-order mark.
pub spec fn is_whole_lines(text: [u8]) -> Bool {
  text.size == 0 or (text[0] < 128 and text[text.size - 1] == '\n')
}

pub spec fn is_line(text: [u8]) -> Bool {
  text.size > 0 and is_whole_lines(text) and lines.is_one_line(text[..text.size - 1])
}

// Whether the text is one line with its LF, and says just this.
pub spec fn is_line_for(text: [u8], said: [Statement?]) -> Bool {
  is_line(text) and said_by([text[..text.size - 1]]) == said
}
