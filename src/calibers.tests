import ./statements { number }

const readme: [u8] = embed "../README.md"

// The cells of the row of README.md's table that has this heading.
fn published(heading: Str) -> List<Text> {
  lines = readme.utf8_lossy().lines().map(line => Text(line))
  [row] = lines.filter(line => line.starts_with("| {heading} |")) else panic("one row has it")
  cells = row.split('|').map(cell => Text(cell.trim()))
  cells[2..cells.size - 1]
}

test "every figure is the one in README.md's table" {
  expect Caliber.all.map(caliber => number(caliber.inches)) == published("Caliber (inches)")
  expect Caliber.all.map(caliber => number(caliber.radius)) == published("Fallout radius (ft)")
  expect Caliber.all.map(caliber => number(caliber.shift_per_degree))
    == published("Shift per degree (ft)")
  expect Caliber.all.map(caliber => number(caliber.max_angle)) == published("Maximum angle")
}
