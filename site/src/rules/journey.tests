import ./clock { day_of, minute_of, time, time_text, weekday_of }
import ./route { hops_home, hops_to }
import ./timetable { Timetable }

fn departures(journey: List<Leg>?) -> List<Text> {
  legs = journey else return []
  legs.map(leg => "{weekday_of(day_of(leg.departs)).short} {time_text(leg.departs)}")
}

test "the first boat reaches Kinlorran by nine in summer, but not in winter" {
  due = minute_of(1, time("09:00"))
  expect departures(latest(Timetable(:summer, :mild).running, hops_to(:town), due))
    == ["Tue 06:40", "Tue 07:55"]
  expect departures(latest(Timetable(:winter, :mild).running, hops_to(:town), due))
    == ["Mon 13:50", "Tue 07:55"]
}

test "five minutes isn't long enough to catch the winter Saturday bus" {
  journey = earliest(Timetable(:winter, :mild).running, hops_to(:town), minute_of(5, 0))
  expect departures(journey) == ["Sat 08:20", "Sat 15:10"]
}

test "a passenger can board with just the time that's asked for, and no less" {
  running = Timetable(:summer, :mild).running
  expect departures(earliest(running, hops_home(:port), time("16:40"))) == ["Mon 17:00"]
  expect departures(earliest(running, hops_home(:port), time("16:41"))) == ["Tue 08:10"]
}

test "the way home waits for a gale to blow out" {
  ready = minute_of(7, time("16:00"))
  expect departures(earliest(Timetable(:winter, :ordinary).running, hops_home(:city), ready))
    == ["Mon 17:00", "Tue 08:50", "Wed 15:20"]
}

test "there's no journey beyond the ends of the timetable" {
  running = Timetable(:summer, :mild).running
  expect earliest(running, hops_home(:port), minute_of(35, 0)) is none
  expect latest(running, hops_to(:port), minute_of(-7, 0)) is none
}
