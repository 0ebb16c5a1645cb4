// Suggests other days and hours. Both go by the printed timetable, since dodging the dates of our
// made-up gales would be no help in a real winter.
import ./answers { Answers, max_relief }
import ./booking { Booking }
import ./clock { Span, TimeOfDay, Weekday, day_of, minute_of, minutes_a_day, weekday_of }
import ./commitment { Bend, Commitment }
import ./journey { earliest, is_workable, latest }
import ./month { Month }
import ./outlook { Outlook }
import ./route { Destination, Leg, hops_home, hops_to }
import ./schedule { Schedule, Weeks }
import ./trial { Bench, any_nights }
import ./trip { shortest_trip, walking_minutes }

// The move to other days or weeks that most cuts the clashes, nights and relief, if any does.
pub fn easier_days(answers: Answers, commitment: Commitment) -> Bend? {
  bench = Bench(Answers { ..answers, weather: :calm, relief_limit: max_relief }, commitment)
  schedule = commitment.terms_in_either_month(answers.household).schedule
  best = try moves(schedule).min_by(move => difficulty(bench, [move]))
  if difficulty(bench, [best]) < difficulty(bench, []) { best } else { none }
}

fn difficulty(bench: Bench, bends: [Bend]) -> (Int, Int, Int) {
  trial = bench.try_with(bends + [Bend.relief, :extra_nights(any_nights)])
  (trial.lost, trial.online, trial.burden())
}

// The smallest moves come first. Something that's on working days stays on them.
fn moves(schedule: Schedule) -> List<Bend> {
  as_often = Weeks.all.filter(it => it.gap == schedule.weeks.gap)
  week_choices = as_often.sorted_by(it => it != schedule.weeks)
  day_choices = [0, 1, -1, 2, -2, 3, -3]
    .map(days => schedule.weekdays.map(weekday => weekday_of(Int(weekday) + days)))
    .filter(days => has_weekend(days) == has_weekend(schedule.weekdays))
  day_choices.flat_map(days => week_choices.map(weeks => Bend.days(days, weeks)))
}

fn has_weekend(days: [Weekday]) -> Bool { days.has(:saturday) or days.has(:sunday) }

pub type Fitting = shift | start_later | leave_earlier | trim_both

// Hours that fit the boats, for each month in which the commitment fails.
pub fn fitted_hours(outlook: Outlook, commitment: Commitment, fitting: Fitting) -> List<Bend> {
  outlook.months.filter_map(month => {
    schedule = commitment.terms(outlook.answers.household, month.season).schedule
    (from, until) = fit(schedule, try reach(month, commitment), fitting)
    if not is_worth_going(commitment.schedule, from, until) { return none }
    if (from, until) == (Int(schedule.from), Int(schedule.until)) { return none }
    Bend.hours(month.season, try TimeOfDay.of(from), try TimeOfDay.of(until))
  })
}

// Bends are judged by both months together, so hours that help in one month can bring along hours
// for the other that no trip serves, even with the nights on offer.
pub fn without_unreachable_hours(
  outlook: Outlook,
  commitment: Commitment,
  bends: [Bend],
) -> List<Bend> {
  bends.filter(bend => {
    :hours(season, _, _) = bend else return true
    terms = commitment.bent(bends).terms(outlook.answers.household, season)
    month = outlook.month(season)
    above = month.above(commitment.id)
    terms.schedule.spans().any(span => {
      trip = shortest_trip(month.timetable.printed, terms.place, span) else return false
      booking = Booking {
        commitment_id: commitment.id,
        party: copy terms.party,
        spans: [span],
        trip,
      }

      booking.extra_nights(above) <= terms.extra_nights
    })
  })
}

fn fit(schedule: Schedule, reach: Span, fitting: Fitting) -> (Int, Int) {
  (from, until) = (Int(schedule.from), Int(schedule.until))
  match fitting {
    :shift => {
      minutes = max(reach.from - from, 0) - max(until - reach.until, 0)
      if schedule.nights > 0 { (from, until) } else { (from + minutes, until + minutes) }
    }
    :start_later => (max(from, reach.from), until)
    :leave_earlier => (from, min(until, reach.until))
    :trim_both => (max(from, reach.from), min(until, reach.until))
  }
}

// We don't suggest going for less than half the time that was first asked for.
fn is_worth_going(asked: Schedule, from: Int, until: Int) -> Bool {
  overnight = asked.nights * minutes_a_day
  2 * (overnight + until - from) >= overnight + asked.until - asked.from
}

// The times of day from which and until which someone could be there, on all the days that fail,
// without travelling on another day.
fn reach(month: Month, commitment: Commitment) -> Span? {
  unkept = month.unkept_for(commitment.id).map(it => it.date.span)
  printed = month.timetable.printed
  Span {
    from: try unkept
      .filter_map(it => first_arrival(printed, commitment.place, day_of(it.from)))
      .max(),
    until: try unkept
      .filter_map(it => last_start(printed, commitment.place, day_of(it.until)))
      .min(),
  }
}

fn first_arrival(legs: [Leg], place: Destination, day: Int) -> TimeOfDay? {
  // Some way there sets out that day, and leaves time to walk to the door.
  claim if result is some(from) {
    any way: List<Leg> {
      is_workable(way, hops_to(place), legs)
        and minute_of(day, 0) <= way[0].boards()
        and way[way.size - 1].arrives() + walking_minutes <= minute_of(day, from)
    }
  }

  journey = try earliest(legs, hops_to(place), minute_of(day, 0))
  TimeOfDay.of(journey[journey.size - 1].arrives() + walking_minutes - minute_of(day, 0))
}

fn last_start(legs: [Leg], place: Destination, day: Int) -> TimeOfDay? {
  // Some way home leaves time to walk to the stop, and gets in that day.
  claim if result is some(until) {
    any way: List<Leg> {
      is_workable(way, hops_home(place), legs)
        and minute_of(day, until) + walking_minutes <= way[0].boards()
        and way[way.size - 1].arrives() <= minute_of(day + 1, 0)
    }
  }

  journey = try latest(legs, hops_home(place), minute_of(day + 1, 0))
  TimeOfDay.of(journey[0].boards() - walking_minutes - minute_of(day, 0))
}
