import ./series { Gap, Kept, Reading, Series, Sink }
import ./spans { Span }
import ./units { Temperature }

fn add_readings(readings: [(Int, Temperature)], max_gap: Gap, edit sink: any Sink) {
  var series = Series.new(max_gap)
  for (second, value) in readings { series.add(Reading { second, value }, edit sink) }
}

test "air at the threshold is hot" {
  var air = AirPart.new(2800)
  add_readings([(0, 2798), (240, 2802), (480, 2798), (6000, 2800)], 240, edit air)
  expect air.known == [Span { first: 0, end: 9 }, Span { first: 100, end: 101 }]
  expect air.hot == [Span { first: 2, end: 7 }, Span { first: 100, end: 101 }]
}

test "the spans are those of checking every minute" (steps: List<(u8, i8)>, gap: u8, hot: i8) {
  var readings = List<(Int, Temperature)>(), second = -600
  for (step, value) in steps {
    second += 20 * (1 + Int(step) % 40)
    readings.push((second, Temperature(Int(value) % 9)))
  }

  threshold = Temperature(Int(hot) % 9)
  var air = AirPart.new(threshold), kept = Kept {}
  add_readings(readings, 4 * Int(gap), edit air)
  add_readings(readings, 4 * Int(gap), edit kept)

  var known = List<Span>(), hot_spans = List<Span>()
  for run in kept.runs {
    known.push(Span { first: run.first_minute, end: run.end_minute() })
    for at, value in run.values {
      first = run.first_minute + at
      if value >= threshold { spans.add(edit hot_spans, Span { first, end: first + 1 }) }
    }
  }

  expect air.known == known and air.hot == hot_spans
}
