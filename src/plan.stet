// Reads and writes a whole plan.
import ./lines
import ./site { Feature, Separation, Site }
import ./statements { Rack }

pub data Plan { site: Site, racks: List<Rack> }

pub type InvalidPlan = bad_line(line_number: Int, reason: Text) | no_separation | no_spectators

pub fn InvalidPlan.message(self) -> Text {
  match self {
    :bad_line(line_number, reason) => "line {line_number}: {reason}"
    :no_separation => "the plan has no 'separation' line"
    :no_spectators => "the plan has no 'spectators' line"
  }
}

pub fn parse(text: Str) -> Plan {
  var separation: Separation? = none
  var features = List<Feature>(), racks = List<Rack>(), rack_names = Set<Text>()
  for index, line in lines.split(text) {
    statement = statements.parse(line) catch mistake {
      fail InvalidPlan.bad_line(index + 1, mistake.message())
    }

    match statement else continue {
      :separation(feet) => {
        if separation is not none {
          fail InvalidPlan.bad_line(index + 1, "the separation is given twice")
        }

        separation = feet
      }
      :feature(feature) => features.push(feature)
      :rack(rack) => {
        if rack_names.has(rack.name) {
          fail InvalidPlan.bad_line(index + 1, "there's already a rack {rack.name}")
        }

        _ = rack_names.add(rack.name)
        racks.push(rack)
      }
    }
  }

  required = separation else fail InvalidPlan.no_separation

  // With nothing to measure against, racks would pass without being checked.
  if not features.any(feature => feature.kind is :spectators) { fail InvalidPlan.no_spectators }

  Plan { site: Site { separation: required, features }, racks }
}

pub fn Plan.format(self) -> Text {
  var text = statements.separation_line(@site.separation)
  for feature in @site.features { text += statements.feature_line(feature) }
  for rack in @racks { text += statements.rack_line(rack) }
  text
}
