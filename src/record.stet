// Lines up the water, the air and the sun. Only minutes with both a level and a temperature count.
import time
import ./weather { Air }
import ./series { Run, Sink, Steady }
import ./spans { Span, SpanSet, Spell }
import ./sun { Day, Site }
import ./tally { Bins, Stretch }
import ./units { Level }

// The minutes that count, and their levels.
pub data Record { spans: List<Span>, bins: Bins }

// A sink for water levels, which counts them as they come.
pub type Counter {
  air: Frozen<Air>,
  site: Site,
  waiting: Run,  // Levels that come a few at a time are gathered, and counted together.
  record: Record,

  // The latest of each that was needed.
  day: Day,
  known: Spell = Spell {},
  heat: Spell = Spell {},
}
  claim @known.is_of(@air.known) and @heat.is_of(@air.hot)

const max_waiting = 4096

// This many levels at every minute are worth counting where they are.
const min_direct = 100

pub fn Counter.new(take air: Frozen<Air>, site: Site) -> Counter {
  Counter {
    air,
    site,
    day: site.day_at(0),
    waiting: Run { first_minute: 0, values: [] },
    record: Record { spans: [], bins: Bins.new() },
  }
}

pub Counter is Sink {
  fn add(edit self, readings: Steady) {
    first_minute = readings.minutes().first
    if readings.is_by_minute() and readings.values.size >= min_direct {
      @count_waiting()
      @count(first_minute, readings.values[1..])
      return
    }

    if first_minute != @waiting.end_minute() or @waiting.values.size >= max_waiting {
      @count_waiting()
      @waiting.first_minute = first_minute
    }

    @waiting.add(readings)
  }
}

// Puts together the counts of one file's parts.
pub fn Record.of(take counters: List<Counter>) -> Record {
  for edit counter in counters { counter.count_waiting() }

  var record = (counters.pop() else panic("a file has a part")).record
  for counter in counters {
    record.spans.extend(counter.record.spans)
    record.bins.add_all(counter.record.bins)
  }

  record.spans = SpanSet.of(take record.spans).spans
  record
}

fn Counter.count_waiting(edit self) {
  var levels = replace(edit @waiting.values, [])
  @count(@waiting.first_minute, levels)
  levels.clear()
  @waiting.values = levels
}

// Cuts the levels at each sunrise and sunset, and wherever the air changes.
pub fn Counter.count(edit self, first_minute: Int, levels: [Level]) {
  var first = first_minute
  while first < first_minute + levels.size {
    @known.move_to(first, @air.known)
    if not @known.is_inside {
      first = @known.end
      continue
    }

    if not @day.has(first) { @day = @site.day_at(first) }
    light = @day.light_at(first)
    @heat.move_to(first, @air.hot)
    end = min(min(@known.end, @heat.end), min(light.until, first_minute + levels.size))
    @record.bins.add(Stretch {
      levels: levels[first - first_minute..end - first_minute],
      is_hot: @heat.is_inside,
      is_daylight: light.is_daylight,
    })

    spans.add(edit @record.spans, Span { first, end })
    first = end
  }
}

// How much of the calendar the record covers, in UTC.
pub data Coverage {
  first: time.Date,
  last: time.Date,
  missing_minutes: Size,  // Those between the first minute and the last that don't count.
  thin_months: List<time.Month>,
}

// Returns none if no minute counts.
pub fn Record.coverage(self) -> Coverage? {
  first = (try @spans.first()).first
  end = (try @spans.last()).end
  Coverage {
    first: date_of(first),
    last: date_of(end - 1),
    missing_minutes: end - first - @spans.sum(span => span.end - span.first),
    thin_months: @thin_months(),
  }
}

fn date_of(minute: Int) -> time.Date { time.Date.from_day_number(minute.floor_div(1440)) }

// The months with under three quarters of the best month's coverage. Yearly figures lean away from
// them, so a record with no summer would make every table look safe from the heat.
fn Record.thin_months(self) -> List<time.Month> {
  var covered = [0.0; 12]  // How many times over each month was recorded.
  for span in @spans {
    var minute = span.first
    while minute < span.end {
      date = date_of(minute)
      days = time.days_in_month(date.year, date.month)
      end = min(1440 * (date.day_number() - date.day + 1 + days), span.end)
      covered[date.month - 1] += F64(end - minute) / F64(1440 * days)
      minute = end
    }
  }

  var thin = List<time.Month>()
  for at, share in covered {
    if covered.any(other => share < 0.75 * other) { thin.push(at + 1) }
  }

  thin
}
