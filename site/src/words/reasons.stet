// Says why a date can't be kept.
import ../rules/answers { Answers }
import ../rules/booking { Booking }
import ../rules/clock { day_of, weekday_of }
import ../rules/diary { Diary }
import ../rules/household { Person }
import ../rules/month { Month }
import ../rules/nights { nights_of }
import ../rules/outlook { Outcome }
import ../rules/rota { Shift }
import ../rules/unkept { Refusal }
import ./commitments { party_text }
import ./lists { capitalized, listed }

// It's empty for a date that's kept.
pub fn reason(outcome: Outcome, month: Month, answers: Answers) -> Text {
  attempt = outcome.attempt else return ""
  var sentences = List<Text>()
  if attempt.is_too_long { sentences.push(too_long(attempt.booking, month)) }
  if attempt.refusal is some(refusal) {
    sentences.push(refused(refusal, attempt.booking, month.diary, answers))
  }

  sentences.join(" ")
}

// It leaves out the nights on which they'd all be away anyway.
fn too_long(booking: Booking, month: Month) -> Text {
  above = month.above(booking.commitment_id)
  own = booking.own_nights(above)
  nights = "{booking.extra_nights(above).with_noun("extra night", "extra nights")} away"
  causes = nights_of(booking.alone(booking.party[0]), month.timetable.printed)
    .filter(night => own.has(night.day))
    .map(night => night.cause)
  match (causes.has(:timetable), causes.has(:gale)) {
    (_, false) => "{missing_connection(booking, own)}, so it would take {nights}."
    (false, true) => "A gale cancels the ferry, so it would take {nights}."
    (true, true) =>
      "{missing_connection(booking, own)}. With a gale as well, it would take {nights}."
  }
}

fn missing_connection(booking: Booking, nights: [Int]) -> Str {
  if booking.spans.size > 1 {
    return "There's no getting home between one day and the next"
  }

  (first_day, last_day) = (day_of(booking.trip.stay.from), day_of(booking.trip.stay.until))
  match (nights.any(night => night < first_day), nights.any(night => night >= last_day)) {
    (true, true) => "There's no way there in time on the day, and no way home by night"
    (true, false) => "There's no way there in time on the day"
    (false, _) => "It ends too late for the last boat home"
  }
}

// This goes by the finished diary, so that it agrees with the verdict's list of relief.
fn refused(refusal: Refusal, booking: Booking, diary: Diary, answers: Answers) -> Text {
  uncovered = diary.uncovered(booking)
  match refusal {
    :on_duty if uncovered.is_empty() => {
      shifts = diary.rota.value.filter(shift => booking.takes_doctor_from(shift))
      "You'd be away for {listed(shifts.map(shift_text))}, and can't share relief that's booked for a commitment lower in your order."
    }
    :on_duty => "You'd be away for {listed(uncovered.map(shift_text))}, with no cover."
    :relief_used_up => {
      needed = uncovered.size.with_noun("shift", "shifts")
      "It needs relief for {needed}, and the month has {diary.relief_left()} left."
    }
    :same_time(other) => "{who(booking, other.party)} would be needed for {named(other.commitment_id, answers)} at the same time."
    :too_soon_after(other) => "{who(booking, other.party)} would have too little time to get there after {named(other.commitment_id, answers)}."
    :too_soon_before(other) => "{who(booking, other.party)} would have too little time to get to {named(other.commitment_id, answers)} afterward."
    :no_adult(other) => "With {named(other.commitment_id, answers)} as well, the younger children would be left without an adult."
  }
}

fn who(booking: Booking, party: [Person]) -> Text {
  capitalized(party_text(booking.party.filter(person => party.has(person))))
}

fn named(id: Int, answers: Answers) -> Text { "“{answers.title_of(id)}”" }

pub fn shift_text(shift: Shift) -> Text {
  day = weekday_of(shift.day).label
  match shift.duty {
    :surgery => "{day}'s surgery"
    :night => "{day} night on call"
    :weekend => "{day} on call"
  }
}
