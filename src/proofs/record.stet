// What one more stretch does to a counter's claims.
part of record

proof fn each_once(stretch: Stretch) {
  claim every number: Int {
    plain.times_counted(stretch.minutes(), number)
      == Int(stretch.first_minute <= number < stretch.first_minute + stretch.levels.size)
  }

  prove every number: Int {
    every done in 0..=stretch.levels.size {
      plain.times_counted(stretch.minutes()[..done], number)
        == Int(stretch.first_minute <= number < stretch.first_minute + done)
    }
  }
}

proof fn one_more_stretch(
  minutes: [Minute],
  water: [Point],
  stretch: Stretch,
  more: [Point],
  air: Air,
  site: Site,
) {
  require are_lined_up(minutes, water, air, site)
  require more == plain.by_minute(stretch.first_minute, stretch.levels)
  require every number in stretch.first_minute..stretch.first_minute + stretch.levels.size {
    air.known.has(number)
      and air.hot.has(number) == stretch.is_hot
      and site.agrees(number, stretch.is_daylight)
  }

  claim are_lined_up(minutes + stretch.minutes(), water + more, air, site)

  prove more.filter(point => air.known.has(point.minute)) == more
  prove stretch.minutes().map(minute => Point { minute: minute.number, value: minute.level })
    == more
}
