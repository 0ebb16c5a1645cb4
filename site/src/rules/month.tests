import ./clock { Weekday, day_of, time }
import ./commitment { Commitment }
import ./household { Household, Person }
import ./route { Place }
import ./samples
import ./schedule { Schedule, Weeks }
import ./season { Weather }

const everyone = Household { has_partner: true, has_teenager: true, has_children: true }

fn plan(commitments: [Commitment], season: Season, weather: Weather = :ordinary) -> Month {
  plan_month(Answers { household: everyone, commitments, weather }, season)
}

fn Month.missed_dates(self) -> List<Int> {
  @misses.map(miss => day_of(miss.occasion.from) + 1).sorted()
}

fn Month.night_dates(self, person: Person) -> List<Int> {
  @diary.nights_away(person).map(night => night + 1).sorted()
}

test "a teenager can go to school daily in June, and not at all in February" {
  june = plan([samples.high_school], :summer)
  expect june.diary.bookings.size == 20 and june.night_dates(:teenager) == []
  expect plan([samples.high_school], :winter).misses.size == 20
}

test "days with no way home between them become one trip" {
  february = plan([samples.high_school.bent([:extra_nights(7)])], :winter)
  expect february.misses == []

  // The third week starts a day early and ends a day late, because of gales.
  expect february.diary.bookings.map(booking => booking.extra_nights([])) == [5, 5, 7, 5]
}

test "a trip stops growing at the limit on nights" {
  february = plan([samples.office.bent([:extra_nights(2)])], :winter, :mild)
  expect february.missed_dates() == [3, 10, 17, 24]
  expect february.night_dates(:partner) == [1, 2, 8, 9, 15, 16, 22, 23]
}

test "the doctor only leaves a shift if relief has been asked for" {
  expect plan([samples.training], :summer).missed_dates() == [18]

  // The first boat leaves before Wednesday's night on call is over.
  relief = plan([samples.training.bent([:relief])], :summer).relief()
  expect relief.map(shift => (shift.day + 1, shift.duty.name)) == [(17, "night"), (18, "surgery")]
}

test "relief goes to the earliest occasions, until it's used up" {
  weekly = Commitment {
    ..samples.training,
    schedule: Schedule { ..samples.training.schedule, weeks: :all_four },
  }

  june = plan([weekly.bent([:relief])], :summer)
  expect june.missed_dates() == [18, 25] and june.relief().size == 4
}

test "of two commitments that clash, the first is kept" {
  meeting = Commitment { ..samples.clinic, id: 20 }
  june = plan([meeting, samples.clinic], :summer)
  expect june.kept(20) == 1 and june.kept(samples.clinic.id) == 0
}

test "the timetable reaches the earliest and the latest stay" (season: Season, weather: Weather) {
  schedule = Schedule {
    weekdays: [:monday, :sunday],
    weeks: :all_four,
    from: time("00:00"),
    until: time("23:59"),
    nights: 4,
  }

  long = Commitment { ..samples.head_office, schedule }.bent([:extra_nights(28)])
  expect plan([long], season, weather).kept(long.id) == 8
}

fn overnight(weekdays: [Weekday], weeks: Weeks, from: Str, until: Str) -> Commitment {
  schedule = Schedule { weekdays, weeks, from: time(from), until: time(until), nights: 1 }
  Commitment { ..samples.harbour_shifts, schedule }
}

// No boat sails on Tuesday 9 February. Either shift by itself would take the other's night as well.
test "night shifts on both sides of a gale are kept by one trip, with no extra night" {
  february = plan([overnight([:monday, :tuesday], :only_second, "20:00", "08:00")], :winter)
  expect february.misses == [] and february.diary.bookings.size == 1
  expect february.night_dates(:partner) == [8, 9]
}

// Only Friday has a boat home after 18:00.
test "a stay that ends after the last boat is kept if the next stays take its nights" {
  three =
    plan([overnight([:tuesday, :wednesday, :thursday], :only_first, "12:00", "18:00")], :summer)
  expect three.misses == [] and three.night_dates(:partner) == [2, 3, 4]

  two = plan([overnight([:tuesday, :wednesday], :only_first, "12:00", "18:00")], :summer)
  expect two.missed_dates() == [2, 3] and two.night_dates(:partner) == []
}

test "a trip doesn't stay on into a clash" {
  meeting = Commitment { ..overnight([:friday], :only_first, "12:00", "10:00"), id: 20 }
  stays = overnight([:wednesday, :thursday], :only_first, "12:00", "18:00")
  expect plan([meeting, stays], :summer).missed_dates() == [3, 4]
}

fn at_the_port(id: Int, weekday: Weekday, weeks: Weeks, from: Str, until: Str) -> Commitment {
  schedule = Schedule { weekdays: [weekday], weeks, from: time(from), until: time(until) }
  Commitment { ..samples.training, id, place: :port, schedule }
}

// Monday's first boat leaves before the Sunday on call is over, so all of that shift has cover.
test "a trip with no relief of its own can use a shift that's covered for one above it" {
  monday = at_the_port(1, :monday, :only_second, "08:00", "10:00").bent([:relief])
  sunday = at_the_port(2, :sunday, :only_first, "12:00", "14:00")
  expect plan([monday, sunday], :summer).missed_dates() == []
  expect plan([sunday, monday], :summer).missed_dates() == [7]
  for commitments in [[monday, sunday], [sunday, monday]] {
    expect plan(commitments, :summer).relief().map(shift => shift.day + 1) == [7, 8]
  }
}

fn visit(
  id: Int,
  party: [Person],
  place: Place,
  weekdays: [Weekday],
  from: Str,
  until: Str,
) -> Commitment {
  schedule = Schedule { weekdays, weeks: :only_first, from: time(from), until: time(until) }
  Commitment { ..samples.clinic, id, party, place, schedule }.bent([:relief, :extra_nights(3)])
}

test "whoever can get home between two dates still does" {
  morning = visit(1, [:partner], :port, [:tuesday], "08:00", "11:00")
  june = plan([morning, visit(2, [:partner], :port, [:tuesday], "16:35", "17:00")], :summer)
  expect june.misses == [] and june.diary.tours.size == 2
}

// February's ferries leave no way home between these two. They all take Monday's 13:50 out and
// Wednesday's 09:50 home, and the partner could get to Kinlorran and back on Tuesday.
test "the children's adult can't slip off to another place between the same two ferries" {
  stay = [
    visit(1, [:partner, :children], :port, [:tuesday], "08:00", "09:20"),
    visit(2, [:partner, :children], :port, [:tuesday], "15:00", "16:00"),
  ]

  in_port = visit(3, [:partner], :port, [:tuesday], "11:00", "12:00")
  expect plan(stay + [in_port], :winter).misses == []

  misses = plan(stay + [Commitment { ..in_port, place: :town }], :winter).misses
  expect misses.size == 1 and misses[0].attempt.refusal is some(:no_adult(_))
}

test "the children can stay with either adult" {
  lessons = visit(1, [:doctor, :partner, :children], :port, [:saturday], "11:00", "12:00")
  late = [Person.partner, :doctor].map(
    it => visit(2 + Int(it), [it], :port, [:saturday], "17:00", "18:00")
  )
  expect plan([lessons, late[0]], :summer).misses == []
  expect plan([lessons, late[1]], :summer).misses == []
  expect plan([lessons] + late, :summer).kept(late[1].id) == 0
}

// In February, both of the children's dates together would have the services of the partner's one
// trip, from Monday to Thursday. Either by itself would leave them a ferry to take alone.
test "a date that leaves the children alone is lost, even though the next would mend it" {
  lessons = visit(2, [:partner, :children], :town, [:tuesday, :wednesday], "09:00", "15:30")
  expect plan([lessons], :winter).misses == []

  errands = visit(1, [:partner], :town, [:tuesday, :wednesday], "08:45", "08:50")
  expect plan([errands, lessons], :winter).missed_dates() == [2, 3]
}

// In a wild winter, no boat sails from Sunday 7 February until Wednesday afternoon. Sunday's shift
// or Tuesday's would take two extra nights by itself, and the two together take only Monday's.
test "a trip can stay on past a date that clashes, for a later one that takes its nights" {
  choir = visit(20, [:partner], :port, [:monday], "21:00", "22:00")
  second_week = Commitment { ..choir, schedule: Schedule { ..choir.schedule, weeks: :only_second } }
  shifts =
    overnight([:sunday, :monday, :tuesday], :all_four, "20:00", "08:00").bent([:extra_nights(1)])
  both = Commitment { ..shifts, party: [:partner, :teenager] }
  expect plan([second_week, both], :winter, :wild).missed_dates() == [8]
}
