// What a minute costs the stores.
import ./sky { Height, Minute, day, degree, frost_line, heat_line }

// The stores are counted in loaves, and shown in sacks.
pub const loaves_per_sack = 1000

// These are loaves in a minute.
const first_appetite = 30
const daily_growth = 4
const least_harm = 30
const harm_per_degree = 4

// Returns what the people eat. They multiply, and a resting kingdom needs half as much.
pub fn appetite(time: Minute, is_resting: Bool) -> Int {
  claim result > 0

  marching = first_appetite + time / day * daily_growth
  if is_resting { marching / 2 } else { marching }
}

// Returns what frost or heat spoils. It's worse the farther the sun is outside the strip.
pub fn harm(height: Height) -> Int {
  claim if -10 * 60 <= height <= 28 * 60 { result == 0 } else { result > 0 }

  match sky.climate(height) {
    :frost => least_harm + (frost_line - height) * harm_per_degree / degree
    :mild => 0
    :heat => least_harm + (height - heat_line) * harm_per_degree / degree
  }
}

test appetite {
  0, false       => 30
  0, true        => 15
  day - 1, false => 30
  3 * day, false => 42
}

test harm {
  0            => 0
  -601         => 30
  -20 * degree => 70
  90 * degree  => 278
}
