import ./clock { minute_of, time }
import ./date { Date }
import ./route { Destination, Place }
import ./season { Season }
import ./timetable { Timetable }
import ../words/times { moment_text }

fn date(id: Int, place: Destination, day: Int, from: Str, until: Str) -> Date {
  span = Span { from: minute_of(day, time(from)), until: minute_of(day, time(until)) }
  Date { commitment_id: id, party: [:partner], place, span }
}

fn running(season: Season) -> List<Leg> { Timetable(season, :ordinary).running }

fn services_taken(legs: [Leg]) -> List<Text> {
  legs.map(leg => "{moment_text(leg.departs)} {leg.hop.mode.name}")
}

fn in_june(first: Date, next: Date) -> List<Text>? {
  way_on(running(:summer), first, next).map(legs => services_taken(legs))
}

test "in one place, another commitment can start 10 minutes later, and no sooner" {
  office = date(1, :town, 1, "09:00", "15:30")
  expect in_june(office, date(2, :town, 1, "15:40", "16:30")) == some([])
  expect in_june(office, date(2, :town, 1, "15:39", "16:30")) is none
}

test "the dates of one commitment need no gap" {
  expect in_june(date(1, :town, 1, "00:00", "23:59"), date(1, :town, 2, "00:00", "23:59"))
    == some([])
}

test "between places, there has to be time to walk at both ends and to board" {
  (town, port) = (date(1, :town, 1, "09:00", "10:10"), date(2, :port, 1, "11:15", "12:00"))
  expect in_june(town, port) == some(["Tue 10:30 bus"])
  expect in_june(date(1, :town, 1, "09:00", "10:11"), port) is none
  expect in_june(town, date(2, :port, 1, "11:14", "12:00")) is none
}

test "the way on is by the first services, even with days to spare" {
  (port, city) = (date(1, :port, 1, "09:00", "11:00"), date(2, :city, 3, "10:00", "12:00"))
  expect in_june(port, city) == some(["Tue 11:20 bus", "Tue 12:10 coach"])
  expect in_june(city, date(3, :port, 5, "12:00", "13:00"))
    == some(["Thu 13:00 coach", "Thu 15:55 bus"])
}

test "a tour goes out for its first date, on to the others, and home after its last" {
  tour = tour_of(running(:winter), :partner, [
    date(2, :city, 17, "10:00", "16:00"),
    date(1, :town, 15, "09:00", "15:30"),
    date(1, :town, 16, "09:00", "15:30"),
  ])

  expect services_taken(tour.legs()) == [
    "Mon 13:50 ferry", "Tue 07:55 bus", "Wed 17:30 coach", "Thu 17:00 coach", "Fri 08:50 bus",
    "Fri 09:50 ferry",
  ]

  expect tour.away().nights().map(night => tour.bed(night)) == [Place.port, :town, :city, :town]
}
