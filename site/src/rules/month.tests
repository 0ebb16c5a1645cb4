import ./clock { Weekday, day_of, time }
import ./commitment { Bend, Commitment }
import ./fixtures { monday_course, plan, sunday_lunch, visit }
import ./household { Person }
import ./samples
import ./schedule { Schedule, Weeks }
import ./season { Weather }

fn Month.lost_days(self) -> List<Int> {
  @diary.lost.map(it => day_of(it.date.span.from) + 1).sorted()
}

fn Month.kept(self, id: Int) -> Int { @bookings_for(id).sum(booking => booking.spans.size) }

fn Month.night_days(self, person: Person) -> List<Int> {
  @diary.nights_away(person).map(night => night + 1).sorted()
}

test "a teenager can go to school daily in June, and not at all in February" {
  june = plan([samples.high_school], :summer)
  expect june.diary.bookings.size == 20 and june.night_days(:teenager) == []
  expect plan([samples.high_school], :winter).diary.lost.size == 20
}

test "days with no way home between them become one trip" {
  february = plan([samples.high_school.bent([:extra_nights(7)])], :winter)
  expect february.diary.lost == []

  // The third week starts a day early and ends a day late, because of gales.
  expect february.diary.bookings.map(booking => booking.extra_nights([])) == [5, 5, 7, 5]
}

test "a trip stops growing at the limit on nights" {
  february = plan([samples.office.bent([:extra_nights(2)])], :winter, :mild)
  expect february.lost_days() == [3, 10, 17, 24]
  expect february.night_days(:partner) == [1, 2, 8, 9, 15, 16, 22, 23]
}

test "the doctor only leaves a shift if relief has been asked for" {
  expect plan([samples.training], :summer).lost_days() == [18]

  // The first boat leaves before Wednesday's night on call is over.
  relief = plan([samples.training.bent([:relief])], :summer).relief()
  expect relief.map(shift => (shift.day + 1, shift.duty.name)) == [(17, "night"), (18, "surgery")]
}

test "relief goes to the earliest dates, until it's used up" {
  weekly = Commitment {
    ..samples.training,
    schedule: Schedule { ..samples.training.schedule, weeks: :all_four },
  }

  june = plan([weekly.bent([:relief])], :summer)
  expect june.lost_days() == [18, 25] and june.relief().size == 4
}

test "of two commitments that clash, the first is kept" {
  june = plan([samples.clinic, samples.clinic], :summer)
  expect june.kept(1) == 1 and june.kept(2) == 0
}

test "the timetable reaches the earliest and the latest stay" (season: Season, weather: Weather) {
  schedule = Schedule {
    weekdays: [:monday, :sunday],
    weeks: :all_four,
    from: time("00:00"),
    until: time("23:59"),
    nights: 4,
  }

  long = Commitment { ..samples.head_office, schedule }.bent([:extra_nights(28)])
  expect plan([long], season, weather).kept(1) == 8
}

fn overnight(weekdays: [Weekday], weeks: Weeks, from: Str, until: Str) -> Commitment {
  visit("Night shift", :port, weekdays, from, until, weeks: weeks, nights: 1)
}

// No boat sails on Tuesday 9 February. Either shift by itself would take the other's night as well.
test "night shifts on both sides of a gale are kept by one trip, with no extra night" {
  february = plan([overnight([:monday, :tuesday], :only_second, "20:00", "08:00")], :winter)
  expect february.diary.lost == [] and february.diary.bookings.size == 1
  expect february.night_days(:partner) == [8, 9]
}

// Only Friday has a boat home after 18:00.
test "a stay that ends after the last boat is kept if the next stays take its nights" {
  three =
    plan([overnight([:tuesday, :wednesday, :thursday], :only_first, "12:00", "18:00")], :summer)
  expect three.diary.lost == [] and three.night_days(:partner) == [2, 3, 4]

  two = plan([overnight([:tuesday, :wednesday], :only_first, "12:00", "18:00")], :summer)
  expect two.lost_days() == [2, 3] and two.night_days(:partner) == []
}

test "a trip doesn't stay on into a clash" {
  meeting = overnight([:friday], :only_first, "12:00", "10:00")
  stays = overnight([:wednesday, :thursday], :only_first, "12:00", "18:00")
  expect plan([meeting, stays], :summer).lost_days() == [3, 4]
}

test "a trip with no relief of its own can use a shift that's covered for one above it" {
  (monday, sunday) = (monday_course.bent([:relief]), sunday_lunch)
  expect plan([monday, sunday], :summer).lost_days() == []
  expect plan([sunday, monday], :summer).lost_days() == [7]
  for commitments in [[monday, sunday], [sunday, monday]] {
    expect plan(commitments, :summer).relief().map(shift => shift.day + 1) == [7, 8]
  }
}

// With these agreed, it's only the other commitments that can get in a date's way.
const leeway: List<Bend> = [:relief, :extra_nights(3)]

test "whoever can get home between two dates still does" {
  morning = visit("Morning", :port, [:tuesday], "08:00", "11:00").bent(leeway)
  june =
    plan([morning, visit("Afternoon", :port, [:tuesday], "16:35", "17:00").bent(leeway)], :summer)
  expect june.diary.lost == [] and june.diary.tours.size == 2
}

// February's ferries leave no way home between these two. They all take Monday's 13:50 out and
// Wednesday's 09:50 home, and the partner could get to Kinlorran and back on Tuesday.
test "the children's adult can't slip off to another place between the same two ferries" {
  stay = [
    visit("Breakfast", :port, [:tuesday], "08:00", "09:20", [:partner, :children]).bent(leeway),
    visit("Tea", :port, [:tuesday], "15:00", "16:00", [:partner, :children]).bent(leeway),
  ]

  in_port = visit("Errand", :port, [:tuesday], "11:00", "12:00").bent(leeway)
  expect plan(stay + [in_port], :winter).diary.lost == []

  lost = plan(stay + [Commitment { ..in_port, place: :town }], :winter).diary.lost
  expect lost.size == 1 and lost[0].attempt.refusal is some(:no_adult(_))
}

test "the children can stay with either adult" {
  lessons = visit("Lessons", :port, [:saturday], "11:00", "12:00", [:doctor, :partner, :children])
    .bent(leeway)
  late = [Person.partner, :doctor].map(
    it => visit("Evening", :port, [:saturday], "17:00", "18:00", [it]).bent(leeway)
  )
  expect plan([lessons, late[0]], :summer).diary.lost == []
  expect plan([lessons, late[1]], :summer).diary.lost == []
  expect plan([lessons] + late, :summer).kept(3) == 0
}

// In February, both of the children's dates together would have the services of the partner's one
// trip, from Monday to Thursday. Either by itself would leave them a ferry to take alone.
test "a date that leaves the children alone is lost, even though the next would mend it" {
  lessons = visit("Lessons", :town, [:tuesday, :wednesday], "09:00", "15:30", [:partner, :children])
    .bent(leeway)
  expect plan([lessons], :winter).diary.lost == []

  errands = visit("Errands", :town, [:tuesday, :wednesday], "08:45", "08:50").bent(leeway)
  expect plan([errands, lessons], :winter).lost_days() == [2, 3]
}

// In a wild winter, no boat sails from Sunday 7 February until Wednesday afternoon. Sunday's shift
// or Tuesday's would take two extra nights by itself, and the two together take only Monday's.
test "a trip can stay on past a date that clashes, for a later one that takes its nights" {
  choir = visit("Choir", :port, [:monday], "21:00", "22:00", weeks: :only_second).bent(leeway)
  shifts =
    overnight([:sunday, :monday, :tuesday], :all_four, "20:00", "08:00").bent([:extra_nights(1)])
  both = Commitment { ..shifts, party: [:partner, :teenager] }
  expect plan([choir, both], :winter, :wild).lost_days() == [8]
}
