// How long the royal legs take over a step, and how they tire.
import ./globe { Row, column_width, columns, equator }
import ./sky { day, dawn_speed }

// The width of a cell in each belt, in arcminutes of the equator. It's the cosine of the latitude
// times `column_width`, written out so that claims can use it.
const cell_widths = [450, 446, 433, 411, 382, 345, 301, 252, 197, 139]

// Vigor is the minutes of marching that are left before the legs are at their slowest.
pub const full_vigor = 36 * 60
pub type Vigor = Int where 0 <= it <= full_vigor

const vigor_per_minute_of_rest = 10
const vigor_per_forced_step = 2 * 60

// These are arcminutes of the equator in an hour. Dawn does 900.
const fresh_speed = 830
const spent_speed = 700

// A step that changes rows takes this many minutes more.
const veer_minutes = 3

// Every ordinary step is held to these limits, however fresh or spent the legs. Dawn crosses a cell
// in 30.
pub spec fn is_fair_time(from: Row, to: Row, minutes: Int) -> Bool {
  is_tropical = 8 <= from <= 10 or 8 <= to <= 10
  is_polar = (from <= 1 or from >= 17) and (to <= 1 or to >= 17)
  11 <= minutes <= 42 and (not is_tropical or minutes >= 33) and (not is_polar or minutes <= 22)
}

// A forced step may gain on the dawn anywhere but at the equator.
pub spec fn is_fair_forced_time(from: Row, to: Row, minutes: Int) -> Bool {
  is_equatorial = from == 9 or to == 9
  is_polar = (from <= 1 or from >= 17) and (to <= 1 or to >= 17)
  9 <= minutes <= 32 and (not is_equatorial or minutes > 30) and (not is_polar or minutes <= 22)
}

// Returns the minutes that it takes to step onto row `to` at the ordinary pace.
pub fn step_minutes(from: Row, to: Row, vigor: Vigor) -> Int {
  claim result >= 1
  claim if -1 <= to - from <= 1 { is_fair_time(from, to, result) }

  // Dawn outruns even fresh legs at the equator.
  claim if to == equator { result > column_width / dawn_speed }

  // A lap at 64° or beyond leaves a quarter of a day to rest, even on spent legs.
  claim if (to <= 1 or to >= 17) and from == to { result * columns <= day * 3 / 4 }

  speed = spent_speed + (fresh_speed - spent_speed) * vigor / full_vigor
  (cell_widths[globe.belt(to)] * 60).ceil_div(speed) + if from == to { 0 } else { veer_minutes }
}

// Returns the minutes that the same step takes at a forced pace.
pub fn forced_minutes(from: Row, to: Row, vigor: Vigor) -> Int {
  spec ordinary = step_minutes(from, to, vigor)
  claim if -1 <= to - from <= 1 { is_fair_forced_time(from, to, result) }

  // It's three quarters, rounded up, unless that would keep up with the dawn at the equator.
  claim if (from == 9 or to == 9) and 3 * ordinary <= 4 * 30 {
    result == 31
  } else {
    0 <= 4 * result - 3 * ordinary < 4
  }

  // The legs never pay for nothing.
  claim if -1 <= to - from <= 1 { result < ordinary }

  quickened = (step_minutes(from, to, vigor) * 3).ceil_div(4)
  if from != equator and to != equator { return quickened }

  // Dawn must outrun the kingdom here at any pace. See rule 4 in NOTES.md.
  max(quickened, column_width / dawn_speed + 1)
}

// Returns none if the legs can't pay for a forced step.
pub fn after_forcing(vigor: Vigor) -> Vigor? { Vigor.of(vigor - vigor_per_forced_step) }

pub fn after_marching(vigor: Vigor) -> Vigor { max(vigor - 1, 0) }

pub fn after_resting(vigor: Vigor) -> Vigor { min(vigor + vigor_per_minute_of_rest, full_vigor) }

// Dawn crosses a cell in 30 minutes.
test step_minutes {
  9, 9, full_vigor => 33
  9, 9, 0          => 39
  8, 9, full_vigor => 36
  6, 6, full_vigor => 30
  0, 0, full_vigor => 11
  18, 18, 0        => 12
}

test forced_minutes {
  5, 5, full_vigor  => 21
  5, 4, full_vigor  => 21
  0, 0, full_vigor  => 9
  8, 8, full_vigor  => 25
  9, 9, full_vigor  => 31
  9, 9, 120         => 31
  8, 9, full_vigor  => 31
  9, 10, full_vigor => 31
  8, 9, 120         => 32
}

test after_forcing {
  full_vigor => 2040
  120        => 0
  119        => none
}

test "cells narrow toward the poles as they do on a globe" {
  belt = each(0..=9)
  expect F64(cell_widths[belt]) == (450.0 * F64(8 * belt).to_radians().cos()).round()
}
