// How long the royal legs take over a step.
import ./globe { Row, column_width, columns, equator }
import ./sky { day, dawn_speed }

// The width of a cell in each belt, in arcminutes of the equator. It's the cosine of the latitude
// times `column_width`, written out so that claims can use it.
const cell_widths = [450, 446, 433, 411, 382, 345, 301, 252, 197, 139]

// Arcminutes of the equator in a minute. Dawn does 15.
const speed = 13

// A step that changes rows takes this many minutes more.
const veer_minutes = 6

// Returns the minutes that it takes to step onto row `to`.
pub fn step_minutes(from: Row, to: Row) -> Int {
  claim result >= 1

  // Dawn outruns the legs at the equator.
  claim if to == equator { result > column_width / dawn_speed }

  // A lap at 64° or beyond leaves a quarter of a day to rest.
  claim if (to <= 1 or to >= 17) and from == to { result * columns <= day * 3 / 4 }

  cell_widths[globe.belt(to)].ceil_div(speed) + if from == to { 0 } else { veer_minutes }
}

test "cells narrow toward the poles as they do on a globe" {
  belt = each(0..=9)
  expect F64(cell_widths[belt]) == (450.0 * F64(8 * belt).to_radians().cos()).round()
}
