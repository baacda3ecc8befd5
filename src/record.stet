// Lines up the water, the air and the sun. Only minutes with both a level and a temperature count.
part proofs/record

import ./flats { ByMinute }
import ./plain { Minute, Point }
import ./weather { Air }
import ./series { Run, Sink, Steady }
import ./spans { Span, SpanSet, Spell }
import ./still { Stretch, Watch }
import ./sun { Day, Site }
import ./tally { Bins, Segment }
import ./units { Level, Visit }

// The minutes that count, and their levels. There's at least one.
pub type Record {
  pub readonly covered: SpanSet,
  pub readonly span: Span,  // From the first minute with a level or a temperature to the last.
  pub readonly bins: Bins,
  pub readonly still_water: List<Stretch>,  // This includes minutes that have no temperature.
  pub readonly still_air: List<Stretch>,    // And this includes those that have no level.
}
  claim @bins.added.size > 0 and @bins.added.size == spans.total(@covered.spans)
  // Each minute in the spans is in the bins just once, and no other is there at all.
  claim every number: Int {
    plain.times_counted(@bins.added, number) == Int(@covered.has(number))
  }

// The minutes are just those of the water that have a temperature too, each with its own level,
// heat and light.
pub spec fn are_lined_up(minutes: [Minute], water: [Point], air: Air, site: Site) -> Bool {
  minutes.map(minute => Point { minute: minute.number, value: minute.level })
      == water.filter(point => air.known.has(point.minute))
    and every minute in minutes {
      minute.is_hot == air.hot.has(minute.number) and site.agrees(minute.number, minute.is_daylight)
    }
}

// It goes from the first minute that has a level or a temperature to the last that has either.
pub spec fn is_span_of(span: Span, water: [Point], air: Air) -> Bool {
  has_either(span.first, water, air)
    and has_either(span.end - 1, water, air)
    and every minute: Int {
      if has_either(minute, water, air) { span.first <= minute < span.end }
    }
}

spec fn has_either(minute: Int, water: [Point], air: Air) -> Bool {
  water.any(point => point.minute == minute) or air.known.has(minute)
}

// A sink for water levels, which counts them as they come.
pub type Counter {
  pub readonly air: Frozen<Air>,
  pub readonly site: Site,
  waiting: Run,  // Levels that come a few at a time are gathered, and counted together.
  passed: ProofOnly<List<Point>>,  // All the levels that came before those.
  bins: Bins,
  spans: List<Span> = [],
  extent: Span? = none,  // From the first level to the last, even if they have no temperature.
  watch: Watch = Watch.new(),

  // The latest of each that was needed.
  day: Day,
  known: Spell = Spell {},
  heat: Spell = Spell {},
}
  claim @day.is_of(@site) and @known.is_of(@air.known) and @heat.is_of(@air.hot)
  claim are_lined_up(@bins.added, @passed, @air, @site)
  claim match_up(@spans, @bins.added)
  claim @watch.seen == @passed
  claim is_extent_of(@extent, @passed)
  claim every method { @air == old @air and identical(@site, old @site) }

spec fn match_up(counted: [Span], minutes: [Minute]) -> Bool {
  minutes.size == spans.total(counted) and every number: Int {
    plain.times_counted(minutes, number) == spans.times(counted, number)
  }
}

spec fn is_extent_of(extent: Span?, water: [Point]) -> Bool {
  span = extent else return water.is_empty()
  water.any(point => point.minute == span.first)
    and water.any(point => point.minute == span.end - 1)
    and every point in water { span.first <= point.minute < span.end }
}

const max_waiting = 4096

// This many levels at every minute are worth counting where they are.
const min_direct = 100

// With a `visit`, it finds the worst cases too, and has to be given the whole file in order.
pub fn Counter.new(take air: Frozen<Air>, site: Site, visit: Visit? = none) -> Counter {
  claim result.given() == [] and result.air == old air and identical(result.site, site)

  Counter {
    air,
    site,
    day: site.day_at(0),
    waiting: Run { first_minute: 0, values: [] },
    passed: proof_only([]),
    bins: Bins.new(visit),
  }
}

pub Counter is Sink {
  spec fn given(self) -> [Point] { @passed + @waiting.points() }

  fn add(edit self, readings: Steady) {
    first_minute = readings.minutes().first
    if readings.is_by_minute() and readings.values.size >= min_direct {
      @count_waiting()
      @count(first_minute, readings.values[1..])
      proof series.by_minute_as_it_stands(readings, readings.values.size - 1)
      return
    }

    if first_minute != @waiting.end_minute() or @waiting.values.size >= max_waiting {
      @count_waiting()
      @waiting.first_minute = first_minute
    }

    @waiting.add(readings)
  }
}

// Puts together the counts of one file's parts. Returns none if no minute counts.
pub fn Record.of(take counters: List<Counter>) -> Record? {
  require not counters.is_empty()
  spec air = (old counters)[0].air
  spec site = (old counters)[0].site
  spec water = (old counters).flat_map(counter => counter.given())
  claim if every counter in old counters { counter.air == air and identical(counter.site, site) } {
    are_lined_up(result?.bins.added else [], water, air, site)
  }

  claim if result is some(record) and plain.has_one_value_a_minute(water) {
    still.are_stretches_of(record.still_water, water)
  }

  claim if result is some(record) { record.still_air == air.still }
  claim if result is some(record) { is_span_of(record.span, water, air) }

  still_air = copy counters[0].air.still
  var span = counters[0].air.known.extent() else return none
  var bins = Bins.new(), counted = List<Span>(), watch = Watch.new()
  for done, counter in take counters {
    invariant match_up(counted, bins.added) and (done > 0 or bins.added == [])
    invariant watch.seen == (old counters)[..done].flat_map(each => each.given())
    invariant is_span_of(span, watch.seen, air)
    invariant if every each in old counters { each.air == air and identical(each.site, site) } {
      are_lined_up(bins.added, (old counters)[..done].flat_map(each => each.given()), air, site)
    }

    var part = counter
    part.count_waiting()
    counted.extend(part.spans)
    if done == 0 { bins = take part.bins } else { bins.add_all(part.bins) }
    span = spans.around(part.extent, span)
    watch.add_all(take part.watch)
  }

  if bins.minutes == 0 { return none }
  Record { covered: SpanSet.of(counted), span, bins, still_water: watch.stretches(), still_air }
}

fn Counter.count_waiting(edit self) {
  claim @passed == old @given() and @waiting.values.is_empty()

  var levels = replace(edit @waiting.values, [])
  @count(@waiting.first_minute, levels)
  levels.clear()
  @waiting.values = levels
}

// Cuts the levels at each sunrise and sunset, and wherever the air changes.
pub fn Counter.count(edit self, first_minute: Int, levels: [Level]) {
  claim @passed == old @passed + plain.by_minute(first_minute, levels)

  spec points = plain.by_minute(first_minute, levels)
  last_end = first_minute + levels.size
  var first = first_minute
  while first < last_end {
    invariant first_minute <= first <= last_end

    @known.move_to(first, @air.known)
    var end = min(@known.end, last_end)
    if @known.is_inside {
      if not @day.has(first) {
        @day = @site.day_at(first)
        proof sun.day_can_be_kept(@site, first)
      }

      light = @day.light_at(first)
      @heat.move_to(first, @air.hot)
      end = min(end, min(@heat.end, light.until))
      segment = Segment {
        first_minute: first,
        levels: levels[first - first_minute..end - first_minute],
        is_hot: @heat.is_inside,
        is_daylight: light.is_daylight,
      }

      proof one_more_segment(
        @bins.added,
        @passed,
        segment,
        points[first - first_minute..end - first_minute],
        @air,
        @site,
      )
      proof each_once(segment)
      @bins.add(segment)
      spans.add(edit @spans, Span { first, end })
    } else {
      prove points[first - first_minute..end - first_minute].filter(
        point => @air.known.has(point.minute)
      ) == []
    }

    @passed = proof_only(@passed + points[first - first_minute..end - first_minute])
    first = end
  }

  if first_minute < last_end {
    @extent = spans.around(@extent, Span { first: first_minute, end: last_end })
  }

  @watch.add(ByMinute { first_minute, values: levels })
}
