import ./clock { Weekday, day_of, time }
import ./commitment { Commitment }
import ./household { Household, Person }
import ./samples
import ./schedule { Schedule, Weeks }
import ./season { Weather }

const everyone = Household { has_partner: true, has_teenager: true, has_children: true }

fn plan(commitments: [Commitment], season: Season, weather: Weather = :ordinary) -> Month {
  plan_month(Answers { household: everyone, commitments, weather }, season)
}

fn Month.missed_dates(self) -> List<Int> { @misses.map(miss => day_of(miss.occasion.from) + 1) }

fn Month.night_dates(self, person: Person) -> List<Int> {
  @diary.nights_away(person).map(night => night + 1).sorted()
}

test "a teenager can go to school daily in June, and not at all in February" {
  june = plan([samples.high_school], :summer)
  expect june.diary.bookings.size == 20 and june.night_dates(:teenager) == []
  expect plan([samples.high_school], :winter).misses.size == 20
}

test "days with no way home between them become one trip" {
  february = plan([samples.high_school.bent([:extra_nights(7)])], :winter)
  expect february.misses == []

  // The third week starts a day early and ends a day late, because of gales.
  expect february.diary.bookings.map(booking => booking.extra_nights()) == [5, 5, 7, 5]
}

test "a trip stops growing at the limit on nights" {
  february = plan([samples.office.bent([:extra_nights(2)])], :winter, :mild)
  expect february.missed_dates() == [3, 10, 17, 24]
  expect february.night_dates(:partner) == [1, 2, 8, 9, 15, 16, 22, 23]
}

test "the doctor only leaves a shift if relief has been asked for" {
  expect plan([samples.training], :summer).missed_dates() == [18]

  // The first boat leaves before Wednesday's night on call is over.
  relief = plan([samples.training.bent([:relief])], :summer).relief()
  expect relief.map(shift => (shift.day + 1, shift.duty.name)) == [(17, "night"), (18, "surgery")]
}

test "relief goes to the earliest occasions, until it's used up" {
  weekly = Commitment {
    ..samples.training,
    schedule: Schedule { ..samples.training.schedule, weeks: :all_four },
  }

  june = plan([weekly.bent([:relief])], :summer)
  expect june.missed_dates() == [18, 25] and june.relief().size == 4
}

test "of two commitments that clash, the first is kept" {
  meeting = Commitment { ..samples.clinic, id: 20 }
  june = plan([meeting, samples.clinic], :summer)
  expect june.kept(20) == 1 and june.kept(samples.clinic.id) == 0
}

test "the timetable reaches the earliest and the latest stay" (season: Season, weather: Weather) {
  schedule = Schedule {
    weekdays: [:monday, :sunday],
    weeks: :all_four,
    from: time("00:00"),
    until: time("23:59"),
    nights: 4,
  }

  long = Commitment { ..samples.head_office, schedule }.bent([:extra_nights(28)])
  expect plan([long], season, weather).kept(long.id) == 8
}

fn overnight(weekdays: [Weekday], weeks: Weeks, from: Str, until: Str) -> Commitment {
  schedule = Schedule { weekdays, weeks, from: time(from), until: time(until), nights: 1 }
  Commitment { ..samples.harbour_shifts, schedule }
}

// No boat sails on Tuesday 9 February. Either shift by itself would take the other's night as well.
test "night shifts on both sides of a gale are kept by one trip, with no extra night" {
  february = plan([overnight([:monday, :tuesday], :only_second, "20:00", "08:00")], :winter)
  expect february.misses == [] and february.diary.bookings.size == 1
  expect february.night_dates(:partner) == [8, 9]
}

// Only Friday has a boat home after 18:00.
test "a stay that ends after the last boat is kept if the next stays take its nights" {
  three =
    plan([overnight([:tuesday, :wednesday, :thursday], :only_first, "12:00", "18:00")], :summer)
  expect three.misses == [] and three.night_dates(:partner) == [2, 3, 4]

  two = plan([overnight([:tuesday, :wednesday], :only_first, "12:00", "18:00")], :summer)
  expect two.missed_dates() == [2, 3] and two.night_dates(:partner) == []
}

test "a trip doesn't stay on into a clash" {
  meeting = Commitment { ..overnight([:friday], :only_first, "12:00", "10:00"), id: 20 }
  stays = overnight([:wednesday, :thursday], :only_first, "12:00", "18:00")
  expect plan([meeting, stays], :summer).missed_dates() == [3, 4]
}

fn at_the_port(id: Int, weekday: Weekday, weeks: Weeks, from: Str, until: Str) -> Commitment {
  schedule = Schedule { weekdays: [weekday], weeks, from: time(from), until: time(until) }
  Commitment { ..samples.training, id, place: :port, schedule }
}

// Monday's first boat leaves before the Sunday on call is over, so all of that shift has cover.
test "a trip with no relief of its own can use a shift that's covered for one above it" {
  monday = at_the_port(1, :monday, :only_second, "08:00", "10:00").bent([:relief])
  sunday = at_the_port(2, :sunday, :only_first, "12:00", "14:00")
  expect plan([monday, sunday], :summer).missed_dates() == []
  expect plan([sunday, monday], :summer).missed_dates() == [7]
  for commitments in [[monday, sunday], [sunday, monday]] {
    expect plan(commitments, :summer).relief().map(shift => shift.day + 1) == [7, 8]
  }
}
