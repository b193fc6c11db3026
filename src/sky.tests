type Longitude = Int where -50_000 <= it <= 50_000
type Latitude = Int where -5400 <= it <= 5400

fn degrees_high(west: Int, north: Int, time: Minute) -> Int {
  height = sun_height(Place { west: west * degree, north: north * degree }, time)
  (height + degree / 2).floor_div(degree)
}

// Finds the height in degrees another way, from the straight-line distance between the place and
// the spot that has the sun overhead, on a globe of radius 1.
fn model_height(west: F64, north: F64, days: F64) -> F64 {
  here = point_on_globe(west, north)
  noon = point_on_globe(360.0 * days - 90.0, 24.0 * (days / 8.0 * 360.0).to_radians().sin())
  chord = ((here.0 - noon.0).powi(2) + (here.1 - noon.1).powi(2) + (here.2 - noon.2).powi(2)).sqrt()
  90.0 - 2.0 * min(chord / 2.0, 1.0).asin().to_degrees()
}

fn point_on_globe(west: F64, north: F64) -> (F64, F64, F64) {
  (longitude, latitude) = (west.to_radians(), north.to_radians())
  (latitude.cos() * longitude.cos(), latitude.cos() * longitude.sin(), latitude.sin())
}

test "the sun's height agrees with a model of the globe" (
  west: Longitude,
  north: Latitude,
  time: u32,
) {
  expected = model_height(F64(west) / 60.0, F64(north) / 60.0, F64(time) / 1440.0)
  expect (F64(sun_height(Place { west, north }, Minute(time))) - expected * 60.0).abs() < 0.51
}

test "the sun rises at the seam, and the sunrise moves west" {
  expect degrees_high(0, 0, 0) == 0
  expect degrees_high(0, 0, 60) == 15
  expect degrees_high(15, 0, 0) == -15
  expect degrees_high(15, 0, 60) == 0
  expect degrees_high(270, 0, 0) == 90
}

test "the sun has no jump at the seam" {
  time = each(0, 700, 2 * day, 5 * day + 1)
  north = each(-72, 0, 40) * degree
  before = sun_height(Place { west: full_turn - 1, north }, time)
  expect (before - sun_height(Place { west: 0, north }, time)).abs() <= 1
}

test "midsummer brings the midnight sun to one pole, and endless night to the other" {
  west = each(0, 90, 180, 270)
  expect degrees_high(west, 72, 2 * day) > 0 and degrees_high(west, -72, 2 * day) < 0
  expect degrees_high(west, 72, 6 * day) < 0 and degrees_high(west, -72, 6 * day) > 0
}

test season {
  0        => :spring
  day - 1  => :spring
  day      => :summer
  3 * day  => :autumn
  5 * day  => :winter
  7 * day  => :spring
  9 * day  => :summer
  13 * day => :winter
}

test climate {
  -601 => :frost
  -600 => :mild
  1680 => :mild
  1681 => :heat
}

test "whole turns of the planet change nothing" (west: Longitude, north: Latitude, turns: i32) {
  around = Place { west: west + Int(turns) * full_turn, north }
  expect sun_height(around, 5000) == sun_height(Place { west, north }, 5000)
}
