// Reads and writes a whole plan.
import ./grammar { describes, features_among, racks_among, said_by, separations_among, winds_among }
import ./lines { lines_in }
import ./outlines
import ./site { Feature, Separation, Site }
import ./statements { Rack }
import ./winds { Wind }
import ./writer { Writer }

pub data Plan { site: Site, racks: List<Rack> }

pub spec fn has_distinct_names(racks: [Rack]) -> Bool {
  every i in 0..racks.size {
    every j in 0..i { racks[j].name != racks[i].name }
  }
}

pub spec fn has_simple_outlines(features: [Feature]) -> Bool {
  every feature in features {
    if feature.has_outline() { outlines.is_simple(feature.points) }
  }
}

pub spec fn Plan.is_valid(self) -> Bool {
  @racks.size > 0
    and has_distinct_names(@racks)
    and has_simple_outlines(@site.features)
    and @site.features.any(feature => feature.kind is :spectators | :crowd)
}

pub type InvalidPlan =
  | bad_line(line_number: Int, reason: Text)
  | no_separation
  | no_spectators_or_crowd
  | no_racks

pub fn InvalidPlan.message(self) -> Text {
  match self {
    :bad_line(line_number, reason) => "line {line_number}: {reason}"
    :no_separation => "the plan has no 'separation' line"
    :no_spectators_or_crowd => "the plan has no 'spectators' line and no 'crowd' line"
    :no_racks => "the plan has no 'rack' line"
  }
}

fn bad_outline(feature: Feature) -> Text {
  "the outline of {feature.kind.noun} {feature.name} needs 3 or more different corners, in order,"
    + " and can't cross, touch or double back on itself"
}

pub fn parse(text: Str) -> Plan {
  // Nothing that's written is lost or changed, and nothing is made up.
  claim if succeeds { describes(text, result) and result.is_valid() }

  // A valid plan is never refused.
  claim every plan: Plan {
    if describes(text, plan) and plan.is_valid() { succeeds and result == plan }
  }

  var separation: Separation? = none, winds = List<Wind>()
  var features = List<Feature>(), racks = List<Rack>(), rack_names = Set<Text>()
  for index, line in lines.split(text) {
    spec said = said_by(lines_in(text)[..index])

    invariant not said.has(none)
    invariant separations_among(said) == if separation is some(feet) { [feet] } else { [] }
    invariant winds_among(said) == winds
    invariant features_among(said) == features and racks_among(said) == racks
    invariant has_distinct_names(racks) and has_simple_outlines(features)
    invariant every name: Text { rack_names.has(name) == racks.any(rack => rack.name == name) }

    proof grammar.split_at_line(lines_in(text), index)
    statement = statements.parse(line) catch mistake {
      fail InvalidPlan.bad_line(index + 1, mistake.message())
    }

    match statement else continue {
      :separation(feet) => {
        if separation is not none {
          fail InvalidPlan.bad_line(index + 1, "the separation is given twice")
        }

        separation = feet
      }
      :wind(wind) => winds.push(wind)
      :feature(feature) => {
        if feature.kind.is_area and not outlines.is_allowed(feature.points) {
          prove features_among(grammar.statements_in(text)).has(feature)
          prove not has_simple_outlines(features_among(grammar.statements_in(text)))
          fail InvalidPlan.bad_line(index + 1, bad_outline(feature))
        }

        features.push(feature)
      }
      :rack(rack) => {
        if rack_names.has(rack.name) {
          proof repeat_spoils_names(racks, rack, racks_among(grammar.statements_in(text)))
          fail InvalidPlan.bad_line(index + 1, "there's already a rack {rack.name}")
        }

        _ = rack_names.add(rack.name)
        racks.push(rack)
      }
    }
  }

  required = separation else fail InvalidPlan.no_separation

  // With nothing to measure against, racks would pass without being checked.
  if not features.any(feature => feature.kind is :spectators | :crowd) {
    fail InvalidPlan.no_spectators_or_crowd
  }

  if racks.is_empty() { fail InvalidPlan.no_racks }

  Plan { site: Site { separation: required, features, winds }, racks }
}

proof fn repeat_spoils_names(earlier: [Rack], rack: Rack, all: [Rack]) {
  require earlier.any(each => each.name == rack.name), (earlier + [rack]).is_prefix_of(all)
  claim not has_distinct_names(all)
}

// The harm that must never happen: a plan is accepted without a rack that the designer wrote in it.
pub proof fn no_rack_vanishes(text: Str, plan: Plan, index: Int) {
  require parse(text) returns read and read == plan
  require 0 <= index < lines_in(text).size

  spec words = grammar.words_in(lines_in(text)[index])
  claim if words.size > 0 and words[0] == "rack" {
    words.size > 1 and any rack in plan.racks { rack.name == words[1] }
  }

  grammar.rack_line_is_among_racks(lines_in(text), index)
}

pub fn Plan.format(self) -> Writer {
  claim describes(result.text, self)

  var out = Writer()
  out.add(:separation(@site.separation))
  for i, wind in @site.winds {
    invariant describes(out.text, Plan {
      site: Site { ..@site, features: [], winds: @site.winds[..i] },
      racks: [],
    })

    out.add(:wind(wind))
  }

  for i, feature in @site.features {
    invariant describes(out.text, Plan {
      site: Site { ..@site, features: @site.features[..i] },
      racks: [],
    })

    out.add(:feature(feature))
  }

  for i, rack in @racks {
    invariant describes(out.text, Plan { site: @site, racks: @racks[..i] })

    out.add(:rack(rack))
  }

  out
}
