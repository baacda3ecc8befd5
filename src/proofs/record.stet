// What one more segment does to a counter's claims.
part of record

proof fn each_once(segment: Segment) {
  claim every number: Int {
    plain.times_counted(segment.minutes(), number)
      == Int(segment.first_minute <= number < segment.first_minute + segment.levels.size)
  }

  prove every number: Int {
    every done in 0..=segment.levels.size {
      plain.times_counted(segment.minutes()[..done], number)
        == Int(segment.first_minute <= number < segment.first_minute + done)
    }
  }
}

proof fn one_more_segment(
  minutes: [Minute],
  water: [Point],
  segment: Segment,
  more: [Point],
  air: Air,
  site: Site,
) {
  require are_lined_up(minutes, water, air, site)
  require more == plain.by_minute(segment.first_minute, segment.levels)
  require every number in segment.first_minute..segment.first_minute + segment.levels.size {
    air.known.has(number)
      and air.hot.has(number) == segment.is_hot
      and site.agrees(number, segment.is_daylight)
  }

  claim are_lined_up(minutes + segment.minutes(), water + more, air, site)

  prove more.filter(point => air.known.has(point.minute)) == more
  prove segment.minutes().map(minute => Point { minute: minute.number, value: minute.level })
    == more
}
