import ./clock { day_of, time_text }

fn sailings(legs: [Leg], day: Int) -> List<Text> {
  on_the_day = legs.filter(leg => leg.hop.mode == :ferry and day_of(leg.departs) == day)
  on_the_day.sorted_by(leg => leg.departs).map(leg => time_text(leg.departs))
}

test "each weekday has its own sailings, on both sides of the month" {
  winter = Timetable(:winter, :mild).running
  expect sailings(winter, 0) == ["08:20", "09:50", "13:50", "15:20"]
  expect sailings(winter, 4) == ["08:20", "09:50", "15:20", "17:00"]
  expect sailings(winter, -1) == ["13:50", "15:20"]
  expect sailings(winter, 34) == ["13:50", "15:20"]
}

test "a gale cancels the sailings in its part of the day" {
  winter = Timetable(:winter, :ordinary).running
  expect sailings(winter, 3) == ["08:20", "09:50"]
  expect sailings(winter, 8) == []
  expect sailings(winter, 9) == ["13:50", "15:20"]
}

test "worse winters lose more sailings, and summer loses none" {
  expect Weather.all.map(weather => Timetable(:winter, weather).cancelled().size) == [0, 6, 14, 30]
  expect Timetable(:summer, :wild).cancelled().is_empty()
}

test "one boat could make every sailing that runs" (season: Season, weather: Weather) {
  ferries = Timetable(season, weather).running.filter(leg => leg.hop.mode == :ferry)
  in_order = ferries.sorted_by(leg => leg.departs)
  for i in 1..in_order.size {
    expect in_order[i].hop.from() == in_order[i - 1].hop.to()
    expect in_order[i].boards() >= in_order[i - 1].arrives()
  }
}
