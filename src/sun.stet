// Finds sunrise and sunset, by the Astronomical Almanac's low-precision formulas.

pub type Latitude = F64 where -90.0 <= it <= 90.0, "has to be from -90 to 90"
pub type Longitude = F64 where -180.0 <= it <= 180.0, "has to be from -180 to 180"

// In degrees north and east.
pub data Site { latitude: Latitude, longitude: Longitude }

// The light stays the same at least up to the minute `until`, which isn't included.
pub data Light { is_daylight: Bool, until: Int }

const day_minutes = 1440

// Noon on 1 January 2000, which the formulas count from.
const epoch_minute = 10_957 * day_minutes + 720

// At sunrise the sun's centre is below the horizon, because of its width and of refraction.
const horizon_degrees = -0.833

// The site's day that ends before the minute `end`. Minutes count from the start of 1970, in UTC.
pub data Day { sunrise: Int, sunset: Int, end: Int } where sunrise <= end, sunset <= end

pub fn Day.has(self, minute: Int) -> Bool { @end - day_minutes <= minute < @end }

pub fn Day.light_at(self, minute: Int) -> Light {
  require @has(minute)
  claim minute < result.until <= @end
  claim every later in minute..result.until { result.is_daylight == (@sunrise <= later < @sunset) }

  if minute < @sunrise { return Light { is_daylight: false, until: @sunrise } }
  if minute < @sunset { return Light { is_daylight: true, until: @sunset } }
  Light { is_daylight: false, until: @end }
}

// The minute is in daylight if `is_daylight` says so, and otherwise in the dark.
pub spec fn Site.agrees(self, number: Int, is_daylight: Bool) -> Bool {
  every minute: Int {
    if minute == number and @day_at(minute) returns day {
      is_daylight == (day.sunrise <= minute < day.sunset)
    }
  }
}

// Each minute in the day would be given the same day.
pub spec fn Day.is_of(self, site: Site) -> Bool {
  every minute: Int {
    if @end - day_minutes <= minute < @end and site.day_at(minute) returns day { day == self }
  }
}

pub proof fn day_can_be_kept(site: Site, minute: Int) {
  claim if site.day_at(minute) returns day { day.is_of(site) }
}

pub fn Site.day_at(self, minute: Int) -> Day {
  claim result.has(minute)

  // Days are cut at the site's own midnight, so that each holds one whole period of daylight.
  ahead = to_minute(4.0 * @longitude)
  @day_from((minute + ahead).floor_div(day_minutes) * day_minutes - ahead, ahead)
}

// The site's clock is `ahead` minutes ahead of UTC.
fn Site.day_from(self, midnight: Int, ahead: Int) -> Day {
  claim result.end == midnight + day_minutes

  end = midnight + day_minutes

  sun = sun_at(midnight + day_minutes / 2)
  half_day = half_day_minutes(@latitude, sun.declination)
  if half_day >= 720.0 { return Day { sunrise: midnight, sunset: end, end } }

  noon = F64(midnight + ahead) + 720.0 - 4.0 * @longitude - sun.minutes_fast
  Day {
    sunrise: min(to_minute(noon - half_day), end),
    sunset: min(to_minute(noon + half_day), end),
    end,
  }
}

// The declination is in radians, and `minutes_fast` is the equation of time.
data Sun { declination: F64, minutes_fast: F64 }

fn sun_at(minute: Int) -> Sun {
  days = F64(minute - epoch_minute) / F64(day_minutes)
  anomaly = (357.528 + 0.9856003 * days).to_radians()
  orbit_lead = 1.915 * anomaly.sin() + 0.020 * (2.0 * anomaly).sin()
  longitude = (280.460 + 0.9856474 * days + orbit_lead).to_radians()
  tilt = (23.439 - 0.0000004 * days).to_radians()
  tilt_lag = 2.466 * (2.0 * longitude).sin() - 0.053 * (4.0 * longitude).sin()
  Sun {
    declination: (tilt.sin() * longitude.sin()).asin(),
    minutes_fast: 4.0 * (tilt_lag - orbit_lead),
  }
}

// The time from sunrise to noon.
fn half_day_minutes(latitude: Latitude, declination: F64) -> F64 {
  north = latitude.to_radians()
  cosine = (horizon_degrees.to_radians().sin() - north.sin() * declination.sin())
    / (north.cos() * declination.cos())
  if cosine >= 1.0 { return 0.0 }     // Polar night.
  if cosine <= -1.0 { return 720.0 }  // Midnight sun.
  4.0 * cosine.acos().to_degrees()
}

fn to_minute(minutes: F64) -> Int { minutes.ceil().to_int() else panic("a time is finite") }
