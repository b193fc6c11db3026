// How amounts and places are written for the player.
import ./sky { Place, day, degree, full_turn }

pub fn days_and_hours(minutes: Size) -> Text {
  hours = (minutes % day / 60).with_noun("hour", "hours")
  if minutes < day { hours } else { "{(minutes / day).with_noun("day", "days")} and {hours}" }
}

pub fn hours_and_minutes(minutes: Size) -> Text { "{minutes / 60}:{(minutes % 60).zero_pad(2)}" }

pub fn whole_degrees(angle: Int) -> Int { (angle + degree / 2).floor_div(degree) }

pub fn coordinates(place: Place) -> Text {
  north = whole_degrees(place.north)
  west = whole_degrees(place.west.floor_mod(full_turn)) % 360
  side = if north > 0 { "N" } else if north < 0 { "S" } else { "" }
  "{north.abs()}°{side} {west}°W"
}

test days_and_hours {
  0           => "0 hours"
  day + 60    => "1 day and 1 hour"
  3 * day - 1 => "2 days and 23 hours"
}

test coordinates {
  Place { west: 450, north: 1920 }        => "32°N 8°W"
  Place { west: full_turn - 1, north: 0 } => "0° 0°W"
  Place { west: 10_800, north: -4320 }    => "72°S 180°W"
}
