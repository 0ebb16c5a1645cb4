// How the household's commitments would go in one sample month.
import ./answers { Answers }
import ./diary { Booking, Diary }
import ./planner { Miss, keep }
import ./rota { Shift, rota }
import ./season { Season }
import ./timetable { Timetable }

pub data Month { season: Season, timetable: Frozen<Timetable>, diary: Diary, misses: List<Miss> }

pub fn plan_month(answers: Answers, season: Season) -> Month {
  // The diary's rules are about this season's services, this rota and this much relief.
  claim result.diary.running.value == Timetable(season, answers.weather).running
  claim result.diary.rota.value == rota()
  claim result.diary.relief_limit == answers.relief_limit

  timetable = Timetable(season, answers.weather)
  var diary = Diary(timetable.running, rota(), answers.relief_limit), misses = List<Miss>()
  for commitment in answers.current() {
    terms = commitment.terms(answers.household, season)
    misses.append(keep(edit diary, terms, terms.schedule.occasions()))
  }

  Month { season, timetable: Frozen.of(timetable), diary, misses }
}

pub fn Month.bookings_for(self, id: Int) -> List<Booking> {
  @diary.bookings.filter(booking => booking.commitment_id == id)
}

pub fn Month.misses_for(self, id: Int) -> List<Miss> {
  @misses.filter(miss => miss.attempt.booking.commitment_id == id)
}

pub fn Month.kept(self, id: Int) -> Int { @bookings_for(id).sum(booking => booking.occasions.size) }

// The shifts that need a relief doctor, in order.
pub fn Month.relief(self) -> List<Shift> {
  claim every shift: Shift { result.has(shift) == @diary.covered.has(shift) }

  @diary.rota.value.filter(shift => @diary.covered.has(shift))
}

// The nights that a commitment's travellers spend away.
pub fn Month.nights_for(self, id: Int) -> Int {
  @bookings_for(id).sum(booking => booking.trip.away().nights().size)
}

pub fn Month.relief_for(self, id: Int) -> Int {
  bookings = @bookings_for(id)
  @relief().count(shift => bookings.any(booking => booking.takes_doctor_from(shift)))
}
