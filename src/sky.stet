// The calendar and the sun: how high it stands over any place, and what that does to a kingdom.
import math { tau }

// Angles are whole arcminutes.
pub const degree = 60
pub const full_turn = 360 * degree

// Times are whole minutes since the coronation, which is at sunrise on the spring equinox.
pub type Minute = Size
pub const day = 24 * 60
pub const year = 8 * day

// How far west the sunrise moves in a minute.
pub const dawn_speed = full_turn / day

const axial_tilt = 24 * degree

// The strip that a kingdom can live in lies between these two heights of the sun.
pub const frost_line = -10 * degree
pub const heat_line = 28 * degree

pub type Height = Int where -90 * degree <= it <= 90 * degree

// `west` is measured from the map's seam. It may pass a full turn, or be negative.
pub data Place { west: Int, north: Int }

pub type Climate = frost | mild | heat

// These are the northern seasons. Each has its equinox or solstice in the middle.
pub type Season = spring | summer | autumn | winter

pub fn season(time: Minute) -> Season { Season.all[(time + year / 8) % year / (year / 4)] }

// Returns how far the planet has turned since it was last noon at this longitude.
fn hour_angle(west: Int, time: Minute) -> Int {
  // It's the same on each side of the seam, however many times the planet has been circled.
  claim result == (time * dawn_speed - west - full_turn / 4).floor_mod(full_turn)

  (time % day * dawn_speed - west % full_turn - full_turn / 4).floor_mod(full_turn)
}

pub fn is_morning(place: Place, time: Minute) -> Bool {
  hour_angle(place.west, time) >= full_turn / 2
}

fn radians(angle: Int) -> F64 { F64(angle) / F64(full_turn) * tau }

// Returns the latitude at which the noon sun is overhead, in radians.
fn declination(time: Minute) -> F64 {
  radians(axial_tilt) * (F64(time % year) / F64(year) * tau).sin()
}

pub fn sun_height(place: Place, time: Minute) -> Height {
  latitude = radians(place.north)
  tilt = declination(time)
  hour = radians(hour_angle(place.west, time))
  sine = latitude.sin() * tilt.sin() + latitude.cos() * tilt.cos() * hour.cos()

  // With the sun straight overhead, rounding can take the sine just past 1.
  height = sine.clamp(-1.0, 1.0).asin() / tau * F64(full_turn)
  height.round().to_int(-90 * degree, 90 * degree) else panic("an arcsine is within a right angle")
}

pub fn climate(height: Height) -> Climate {
  if height < frost_line { :frost } else if height > heat_line { :heat } else { :mild }
}

// The sun is the same on each side of the seam, however many times the planet has been circled.
pub proof fn seam_is_ignored(a: Place, b: Place, time: Minute) {
  require a.north == b.north and (a.west - b.west) % (360 * 60) == 0

  claim sun_height(a, time) == sun_height(b, time)
}
