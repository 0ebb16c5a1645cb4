import ./booking { Booking }
import ./clock { minute_of, time }
import ./route { Place }
import ./season { Season }
import ./timetable { Timetable }

fn trip_on(season: Season, place: Destination, day: Int, from: Str, until: Str) -> Trip {
  stay = Span { from: minute_of(day, time(from)), until: minute_of(day, time(until)) }
  shortest_trip(Timetable(season, :ordinary).running, place, stay) else panic("there's no trip")
}

test "a school day is a day trip in summer" {
  trip = trip_on(:summer, :town, 1, "08:50", "15:35")
  expect trip.away()
    == Span { from: minute_of(1, time("06:40")), until: minute_of(1, time("18:05")) }
  expect trip.away().nights().size == 0
}

test "the same day takes a night on each side in winter, both at the port" {
  trip = trip_on(:winter, :town, 1, "08:50", "15:35")
  expect trip.away() == Span { from: time("13:50"), until: minute_of(2, time("10:55")) }
  expect trip.away().nights().size == 2
  tour = Booking { commitment_id: 1, party: [], spans: [trip.stay], trip }.alone(:teenager)
  expect trip.away().nights().map(night => tour.bed(night)) == [Place.port, :port]
}

test "there has to be time to walk from the stop" {
  expect trip_on(:summer, :town, 1, "08:40", "12:00").away().nights().size == 0
  expect trip_on(:summer, :town, 1, "08:39", "12:00").away().nights().size == 1
}
