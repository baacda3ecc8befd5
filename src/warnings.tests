// When months and hours are thin. end_to_end/warnings.tests has each warning as it's printed.
import ./record { Layout, days_from, level_at, record_of, runs_of }
import ./report

test "a year with no summer is noticed" {
  water = [days_from("2023-01-01", 365)]
  air = [days_from("2023-01-01", 181), days_from("2023-08-22", 140)]
  record = record_of(water, air) else panic("they overlap")
  expect thin_months(record.covered.spans) == [7, 8]
  expect thin_hours(record.covered.spans) == []
  expect report.summary(record)
    == "Counted 450,720 minutes from 2023-01-01 to 2023-12-31, leaving out 74,880 in gaps.\n"
}

test "a whole year has no thin month, wherever it starts" {
  runs = [days_from(each("2023-01-01", "2024-02-17"), 366)]
  record = record_of(runs, runs) else panic("it has a year")
  expect thin_months(record.covered.spans) == []
}

test "the thin hours are those of counting each minute, before 1970 and after" (layout: Layout) {
  runs = [days_from("1969-12-27", 2)] + runs_of(layout, level_at)
  var counts = [0; 24]
  for run in runs {
    for minute in run.first_minute..run.end_minute() { counts[minute.floor_mod(1440) / 60] += 1 }
  }

  record = record_of(runs, runs) else panic("it has two days")
  thin = thin_hours(record.covered.spans)
  for hour, count in counts {
    expect thin.any(span => span.first <= 60 * hour < span.end)
      == counts.any(other => 4 * count < 3 * other)
  }
}
