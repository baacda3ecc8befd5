// Decides when the records can't be trusted, and words the warnings. None changes a figure.
import time
import ./record { Record }
import ./spans { Span }
import ./still { Stretch }
import ./units { Degrees, date_of }

// Every warning that a record gets, in the order that they're printed.
pub fn about(record: Record) -> List<Text> {
  var warnings = List<Text>()
  for stretch in record.still_water { warnings.push(still_water_warning(stretch)) }
  for stretch in record.still_air { warnings.push(still_air_warning(stretch)) }

  months = thin_months(record.covered.spans)
  if not months.is_empty() { warnings.push(months_warning(months)) }

  hours = thin_hours(record.covered.spans)
  if not hours.is_empty() { warnings.push(hours_warning(hours)) }

  counted = record.bins.minutes
  if uses_too_little(counted, record.span) { warnings.push(unused_warning(counted, record.span)) }

  warnings
}

// Yearly figures lean away from a part of the year or the day that has under three quarters of the
// best part's coverage.
fn is_thin(share: F64, all: [F64]) -> Bool { all.any(other => share < 0.75 * other) }

// A record with no summer would make every table look safe from the heat.
fn thin_months(counted: [Span]) -> List<time.Month> {
  var covered = [0.0; 12]  // How many times over each month was recorded.
  for span in counted {
    var minute = span.first
    while minute < span.end {
      date = date_of(minute)
      days = time.days_in_month(date.year, date.month)
      end = min(1440 * (date.day_number() - date.day + 1 + days), span.end)
      covered[date.month - 1] += F64(end - minute) / F64(1440 * days)
      minute = end
    }
  }

  var thin = List<time.Month>()
  for at, share in covered {
    if is_thin(share, covered) { thin.push(at + 1) }
  }

  thin
}

// So would one with no afternoons, and one with no nights would double the time to work.
// The result is in minutes from midnight.
fn thin_hours(counted: [Span]) -> List<Span> {
  var covered = [0.0; 24]  // How many minutes were recorded in each hour of the day.
  for span in counted {
    for hour in 0..24 {
      covered[hour] += F64(minutes_in_hour(hour, span.end) - minutes_in_hour(hour, span.first))
    }
  }

  var thin = List<Span>()
  for hour, share in covered {
    if is_thin(share, covered) {
      spans.add(edit thin, Span { first: 60 * hour, end: 60 * hour + 60 })
    }
  }

  thin
}

// How many minutes fall in this hour of the day, from 1970 up to `end`. It's negative before then.
fn minutes_in_hour(hour: Int, end: Int) -> Int {
  60 * end.floor_div(1440) + (end.floor_mod(1440) - 60 * hour).clamp(0, 60)
}

// The worst heat may well be in the minutes that weren't counted, whatever the reason.
fn uses_too_little(counted: Size, span: Span) -> Bool { 4 * counted < 3 * (span.end - span.first) }

type ToTheMillimetre = Decimal(3)

fn still_water_warning(stretch: Stretch) -> Text {
  "the water stays at {ToTheMillimetre.units(stretch.value)} m {ends(stretch)}, "
    + "so the gauge may have failed"
}

fn still_air_warning(stretch: Stretch) -> Text {
  "the air stays at {Degrees.units(stretch.value)} °C {ends(stretch)}, "
    + "so the thermometer may have failed"
}

fn months_warning(months: [time.Month]) -> Text {
  thin_warning(months.map(month => time.month_names[month - 1]).join(", "))
}

fn hours_warning(hours: [Span]) -> Text {
  times = hours.map(span => "{clock(span.first)} to {clock(span.end)}").join(", ")
  thin_warning("{times} UTC")
}

fn thin_warning(missed: Str) -> Text {
  "the records have little or nothing for {missed}, so the yearly figures may mislead"
}

fn unused_warning(counted: Size, span: Span) -> Text {
  "the figures use only {counted.with_commas()} of the {(span.end - span.first).with_commas()} minutes "
    + "from {date_of(span.first)} to {date_of(span.end - 1)}, so they may miss the worst heat"
}

fn ends(stretch: Stretch) -> Text { "from {in_utc(stretch.first)} to {in_utc(stretch.end - 1)}" }

fn in_utc(minute: Int) -> Text { "{date_of(minute)}T{clock(minute.floor_mod(1440))}Z" }

fn clock(minute: Int) -> Text { "{(minute / 60).zero_pad(2)}:{(minute % 60).zero_pad(2)}" }
