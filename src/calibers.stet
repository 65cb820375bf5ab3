// The figures for each size of shell. They're assumed, as README.md warns where it lists them.
import ./geometry { Feet }

pub type Degrees = Decimal(2)

// Measured from vertical.
pub type AimAngle = Degrees where 0 <= it <= 90

pub type Inches = Decimal(1)

// `shift_per_degree` is how far the fallout moves downrange for each degree of aim.
pub table Caliber | inches: Inches | radius: Feet | shift_per_degree: Feet | max_angle: AimAngle {
  two             | 2              | 140          | 7                      | 20
  two_and_a_half  | 2.5            | 175          | 8.75                   | 20
  three           | 3              | 210          | 10.5                   | 20
  four            | 4              | 280          | 14                     | 15
  five            | 5              | 350          | 17.5                   | 15
  six             | 6              | 420          | 21                     | 15
  eight           | 8              | 560          | 28                     | 10
  ten             | 10             | 700          | 35                     | 5
  twelve          | 12             | 840          | 42                     | 5
}

// Each inch of caliber gives 70 ft of radius, and 3.5 ft of shift per degree.
claim every caliber: Caliber {
  caliber.radius.units == 700 * caliber.inches.units
    and caliber.shift_per_degree.units == 35 * caliber.inches.units
}

// A larger shell may never be aimed further from vertical than a smaller one.
claim every smaller: Caliber {
  every larger: Caliber {
    if smaller.inches < larger.inches { 5 <= larger.max_angle <= smaller.max_angle <= 20 }
  }
}

// At any allowed angle a rack stands within its own fallout circle. Otherwise it could pass by
// firing over the spectators' heads, to a circle on their far side.
claim every caliber: Caliber {
  caliber.shift_per_degree.units * caliber.max_angle.units <= caliber.radius.units * 100
}

pub fn of_size(inches: Inches) -> Caliber? {
  claim every caliber: Caliber { (result == caliber) == (caliber.inches == inches) }

  Caliber.all.first_where(caliber => caliber.inches == inches)
}
