// Reads and writes single lines of a plan. The drafts for the editor use the same lines.
import ./calibers { AimAngle, Caliber, Degrees, Inches }
import ./fallout { Bearing, PlanCoordinate, Setup }
import ./geometry { Feet, Point }
import ./grammar { is_line_for, is_word }
import ./site { Feature, Kind, Name, Separation }
import ./winds { Mph, Speed, Wind }

pub data Rack { name: Name, setup: Setup }

pub type Statement = separation(Separation) | wind(Wind) | feature(Feature) | rack(Rack)

pub type Mistake =
  | unknown_keyword(Text)
  | hidden_line_break
  | bad_separation
  | bad_wind
  | bad_feature(Kind)
  | bad_rack
  | bad_name
  | bad_point(Text)
  | bad_caliber(Text)
  | bad_bearing(Text)
  | bad_angle(Text)
  | bad_speed(Text)

const precision = "with at most 2 decimal places"

pub fn Mistake.message(self) -> Text {
  match self {
    :unknown_keyword(word) => "'{word}' isn't separation, wind, spectators, crowd, building or rack"
    :hidden_line_break => "a comment has a character that some editors show as a line break"
    :bad_separation => "expected 'separation FEET', from 0.01 to 10000000, {precision}"
    :bad_wind => "expected 'wind from DEGREES speed MPH' or 'wind from any speed MPH'"
    :bad_feature(kind) => "expected '{kind.name} NAME' and at least {kind.min_points} X,Y points"
      + if kind.is_area { " around its outline" } else { "" }
    :bad_rack => "expected 'rack NAME at X,Y caliber INCHES bearing DEGREES angle DEGREES'"
    :bad_name => "a name can't have a control character"
    :bad_point(word) => "'{word}' isn't a point X,Y, each from -10000000 to 10000000, {precision}"
    :bad_caliber(word) => {
      sizes = Caliber.all.map(caliber => number(caliber.inches)).join(", ")
      "'{word}' isn't one of the calibers {sizes}"
    }
    :bad_bearing(word) => "'{word}' isn't a bearing from 0 to 360, {precision}"
    :bad_angle(word) => "'{word}' isn't an angle from 0 to 90, {precision}"
    :bad_speed(word) => "'{word}' isn't a speed from 0 to 60, {precision}"
  }
}

// Returns none for a line that's blank or only a comment.
pub fn parse(line: Str) -> Statement? {
  claim succeeds == (grammar.says_nothing(line) or grammar.statement_in(line) is not none)
  claim if succeeds { result == grammar.statement_in(line) }

  (content, comment) = line.cut('#')
  if comment is some(text) and may_hide_a_line(text) { fail Mistake.hidden_line_break }

  words = content.words().list()
  keyword = try words.first()
  rest = words[1..]
  if keyword == "rack" { return :rack(parse_rack(rest)) }
  if keyword == "separation" { return :separation(parse_separation(rest)) }
  if keyword == "wind" { return :wind(parse_wind(rest)) }

  kind = Kind.from_name(keyword) else fail Mistake.unknown_keyword(keyword)
  :feature(parse_feature(kind, rest))
}

// Some editors start a new line at a vertical tab, a form feed, a next-line mark, or a line or
// paragraph separator. What follows would look like a statement, and not like part of the comment.
fn may_hide_a_line(comment: Str) -> Bool {
  claim result == grammar.looks_like_two_lines(comment)

  comment.char_list().any(char => char is '\u{b}' | '\u{c}' | '\u{85}' | '\u{2028}' | '\u{2029}')
}

fn parse_separation(words: [Str]) -> Separation {
  claim if grammar.separation_in(words) is some(meant) {
    succeeds and result == meant
  } else {
    fails
  }

  [word] = words else fail Mistake.bad_separation
  feet = Feet.read(word) else fail Mistake.bad_separation
  Separation.of(feet) else fail Mistake.bad_separation
}

fn parse_wind(words: [Str]) -> Wind {
  claim if grammar.wind_in(words) is some(meant) { succeeds and result == meant } else { fails }

  ["from", direction, "speed", speed] = words else fail Mistake.bad_wind
  from = read_bearing(direction)
  if from is none and direction != "any" { fail Mistake.bad_bearing(direction) }
  Wind { from, speed: read_speed(speed) else fail Mistake.bad_speed(speed) }
}

fn parse_feature(kind: Kind, words: [Str]) -> Feature {
  claim if grammar.feature_in(kind, words) is some(meant) {
    succeeds and result == meant
  } else {
    fails
  }

  if words.size < 1 + kind.min_points { fail Mistake.bad_feature(kind) }

  // Without this, a forgotten name would silently use up the first point.
  if words[0].has(',') { fail Mistake.bad_feature(kind) }

  points = words[1..].map(word => {
    (x, y) = read_position(word) else fail Mistake.bad_point(word)
    Point { x, y }
  })

  Feature { kind, name: parse_name(words[0]), points }
}

fn parse_rack(words: [Str]) -> Rack {
  claim if grammar.rack_in(words) is some(meant) { succeeds and result == meant } else { fails }

  [name, "at", position, "caliber", size, "bearing", bearing, "angle", angle] =
    words else fail Mistake.bad_rack
  (x, y) = read_position(position) else fail Mistake.bad_point(position)
  setup = Setup {
    x,
    y,
    caliber: read_caliber(size) else fail Mistake.bad_caliber(size),
    bearing: read_bearing(bearing) else fail Mistake.bad_bearing(bearing),
    angle: read_angle(angle) else fail Mistake.bad_angle(angle),
  }

  Rack { name: parse_name(name), setup }
}

fn parse_name(word: Str) -> Name { Name.of(word) else fail Mistake.bad_name }

fn read_position(word: Str) -> (PlanCoordinate, PlanCoordinate)? {
  claim grammar.point_in(word) == if result is some((x, y)) { Point { x, y } } else { none }

  (x, some(y)) = word.cut(',') else return none
  (try PlanCoordinate.of(try Feet.read(x)), try PlanCoordinate.of(try Feet.read(y)))
}

fn read_caliber(word: Str) -> Caliber? { calibers.of_size(try Inches.read(word)) }
fn read_bearing(word: Str) -> Bearing? { Bearing.of(try Degrees.read(word)) }
fn read_angle(word: Str) -> AimAngle? { AimAngle.of(try Degrees.read(word)) }
fn read_speed(word: Str) -> Speed? { Speed.of(try Mph.read(word)) }

// A number as a designer would write it: 12.5 and not 12.50.
pub fn number<D: Decimal>(value: D) -> Text {
  claim grammar.number_in<D>(result) == value and is_word(result) and not result.has(',')

  // std only promises that the full form reads back, so the short one has to be tried.
  full = value.text()
  short = full.without_trailing_zeros()
  if not short.is_empty() and full.starts_with(short) and D.read(short) == value {
    short
  } else {
    full
  }
}

fn position_word(x: PlanCoordinate, y: PlanCoordinate) -> Text {
  claim grammar.point_in(result) == Point { x, y } and is_word(result)

  "{number(x)},{number(y)}"
}

pub fn direction_word(from: Bearing?) -> Text {
  if from is some(bearing) { number(bearing) } else { "any" }
}

fn line_of(words: [Text]) -> Text {
  proved require words.size > 0 and every word in words { is_word(word) }
  claim every statement: Statement {
    if grammar.statement_of(words) == statement { is_line_for(result, [statement]) }
  } by {
    if grammar.statement_of(words) == statement { grammar.words_make_line(words, statement) }
  }

  words.join(" ") + "\n"
}

pub fn separation_line(separation: Separation) -> Text {
  claim is_line_for(result, [:separation(separation)])

  line_of(["separation", number(separation)])
}

pub fn wind_line(wind: Wind) -> Text {
  claim is_line_for(result, [:wind(wind)])

  line_of(["wind", "from", direction_word(wind.from), "speed", number(wind.speed)])
}

pub fn feature_line(feature: Feature) -> Text {
  claim is_line_for(result, [:feature(feature)])

  start: List<Text> = [feature.kind.name, feature.name]
  line_of(start + feature.points.map(point => position_word(point.x, point.y)))
}

pub fn rack_line(rack: Rack) -> Text {
  claim is_line_for(result, [:rack(rack)])

  Setup { x, y, caliber, bearing, angle } = rack.setup
  line_of([
    "rack",
    rack.name,
    "at",
    position_word(x, y),
    "caliber",
    number(caliber.inches),
    "bearing",
    number(bearing),
    "angle",
    number(angle),
  ])
}
