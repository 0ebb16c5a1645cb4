// A commitment as it stands in the form, where it may be half filled in.
import unicode
import ./clock { Weekday, parse_time, time_text }
import ./commitment { Commitment }
import ./household { Household, Person, can_travel }
import ./route { Destination, Place }
import ./schedule { Schedule, StayNights, Weeks }

pub data Entry {
  title: Text,
  party: List<Person>,
  place: Place,
  weekdays: List<Weekday>,
  weeks: Weeks,
  from: Text,
  until: Text,
  nights: StayNights,
}

pub table Problem | message: Str {
  no_title        | "Give it a name."
  nobody          | "Say who has to go."
  no_adult        | "The younger children can't go without an adult."
  no_place        | "Choose a place on the mainland."
  no_days         | "Choose at least one day."
  no_times        | "Give a time for both the start and the end."
  backward        | "It has to end after it starts, unless it runs overnight."
}

pub fn Entry.of(commitment: Commitment) -> Entry {
  schedule = commitment.schedule
  Entry {
    title: commitment.title,
    party: commitment.party,
    place: commitment.place,
    weekdays: schedule.weekdays,
    weeks: schedule.weeks,
    from: time_text(schedule.from),
    until: time_text(schedule.until),
    nights: schedule.nights,
  }
}

pub type Reading = ready(Commitment) | unfinished(Problem)

// The commitment that the form began with, as it now reads.
pub fn Entry.read(self, original: Commitment, household: Household) -> Reading {
  :ready(@commitment(original, household) catch problem { return :unfinished(problem) })
}

fn Entry.commitment(self, original: Commitment, household: Household) -> Commitment fails Problem {
  claim if succeeds { result.applies_to(household) }

  title = unicode.trim(@title)
  if title.is_empty() { fail Problem.no_title }

  party = Person.all.filter(person => @party.has(person))
  going = party.filter(person => household.includes(person))
  if going.is_empty() { fail Problem.nobody }
  if not can_travel(going) { fail Problem.no_adult }

  place = Destination.of(@place) else fail Problem.no_place
  Commitment { ..original, title, party, place, schedule: @schedule() }
}

fn Entry.schedule(self) -> Schedule fails Problem {
  weekdays = Weekday.all.filter(day => @weekdays.has(day))
  if weekdays.is_empty() { fail Problem.no_days }

  from = parse_time(@from) else fail Problem.no_times
  until = parse_time(@until) else fail Problem.no_times
  if @nights == 0 and until <= from { fail Problem.backward }

  Schedule { weekdays, weeks: @weeks, from, until, nights: @nights }
}
