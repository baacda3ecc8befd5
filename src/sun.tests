import time
import ./fixtures { brest }

const tromso = Site { latitude: 69.65, longitude: 18.96 }

fn Site.light_at(self, minute: Int) -> Light { @day_at(minute).light_at(minute) }

fn minute_of(stamp: Str) -> Int {
  (time.parse(stamp) else panic("that's a time")).seconds() / 60
}

fn is_daylight(site: Site, stamp: Str) -> Bool { site.light_at(minute_of(stamp)).is_daylight }

test "Brest's solstices agree with the almanac, to two minutes" {
  (stamp, was_light) = each(
    ("2024-06-21T06:17:00+02:00", false),
    ("2024-06-21T22:23:00+02:00", true),
    ("2024-12-21T09:06:00+01:00", false),
    ("2024-12-21T17:26:00+01:00", true),
  )
  expect brest.light_at(minute_of(stamp) - 2).is_daylight == was_light
  expect brest.light_at(minute_of(stamp) + 2).is_daylight != was_light
}

test "the Arctic has a midnight sun and a polar night" {
  expect is_daylight(tromso, "2024-06-21T22:45:00Z")
  expect not is_daylight(tromso, "2024-12-21T10:42:00Z")
}

// The sun's height in degrees at one minute, from sidereal time and its right ascension.
fn plain_elevation(site: Site, minute: Int) -> F64 {
  days = F64(minute) / 1440.0 - 10_957.5
  anomaly = (357.529 + 0.98560028 * days).to_radians()
  along = (280.459 + 0.98564736 * days + 1.915 * anomaly.sin()).to_radians()
  tilt = F64(23.44).to_radians()
  ascension = (tilt.cos() * along.sin()).atan2(along.cos())
  declination = (tilt.sin() * along.sin()).asin()
  hour_angle = (280.46062 + 360.98564737 * days + site.longitude).to_radians() - ascension
  north = site.latitude.to_radians()
  sine = north.sin() * declination.sin() + north.cos() * declination.cos() * hour_angle.cos()
  sine.asin().to_degrees()
}

type Degrees = Int where -180 <= it <= 180
type Date = Int where -30_000 <= it <= 40_000  // From 1887 to 2079.

test "it's daylight just when the sun is up, anywhere" (north: Degrees, east: Degrees, day: Date) {
  site = Site { latitude: F64(north) / 2.0, longitude: F64(east) }
  for minute in 1440 * day..1440 * (day + 1) by 7 {
    light = site.light_at(minute)
    expect site.light_at(light.until - 1).is_daylight == light.is_daylight

    // The declination is taken at noon, and moves by up to 0.2 degrees in half a day.
    above = plain_elevation(site, minute) + 0.833
    if above.abs() > 0.25 { expect light.is_daylight == (above > 0.0) }
  }
}
