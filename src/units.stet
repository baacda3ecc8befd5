// The quantities that the program measures. Levels and heights are above the same datum, which is
// usually the chart datum.
import time

// A measurement that fits a 16-bit vector lane.
pub type Sample = i16 where -30_000 <= it <= 30_000

// A water level in millimetres. The range is several times that of any tide on Earth.
pub type Level = Sample

// An air temperature in hundredths of a degree Celsius.
pub type Temperature = Sample

// A temperature as people write it.
pub type Degrees = Decimal(2)

pub const lowest_height = -3000
pub const highest_height = 3000
pub const height_count = highest_height - lowest_height + 1

// The height of a table top or of the ground, in centimetres. It covers the same range as a Level.
pub type Height = Int where lowest_height <= it <= highest_height

// A distance up or down, in centimetres.
pub type Depth = Int where 0 <= it <= highest_height

// The distance between the notches on a table's legs, in centimetres.
pub type LegStep = Int where 1 <= it <= 100

// Heights and depths as people write them.
pub type Metres = Decimal(2)
pub type HeightInMetres = Metres where -30 <= it <= 30, "has to be from -30 to 30 m"
pub type DepthInMetres = Metres where 0 <= it <= 30, "has to be from 0 to 30 m"

pub fn in_metres(centimetres: Int) -> Metres { Metres.units(centimetres) }

pub type Percent = Decimal(1)

pub type Days = Decimal(1)

// Rounds up.
pub fn tenths_of_a_day(minutes: Size) -> Size { minutes.ceil_div(144) }

// Minutes count from the start of 1970, and dates are in UTC.
pub fn date_of(minute: Int) -> time.Date { time.Date.from_day_number(minute.floor_div(1440)) }

// A year of 365.25 days.
pub const year_minutes = 525_960

// The fewest workable minutes in a row that make a visit.
pub type Visit = Int where 1 <= it <= 1440
