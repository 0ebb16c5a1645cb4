// The households and commitments that tests share. Those for opening the page are in helpers.tests.
import ./answers { Answers }
import ./clock { Weekday, time }
import ./commitment { Commitment }
import ./household { Household, Person }
import ./month { Month, plan_month }
import ./route { Destination }
import ./samples
import ./schedule { Schedule, StayNights, Weeks }
import ./season { Season, Weather }

pub const everyone = Household { has_partner: true, has_teenager: true, has_children: true }

// Unless it says otherwise, it's for the partner, in the first week.
pub fn visit(
  title: Str,
  place: Destination,
  weekdays: [Weekday],
  from: Str,
  until: Str,
  party: [Person] = [:partner],
  weeks: Weeks = :only_first,
  nights: StayNights = 0,
) -> Commitment {
  schedule = Schedule { weekdays, weeks, from: time(from), until: time(until), nights }
  Commitment { ..samples.clinic, title, party, place, schedule }
}

// Both of its Saturdays are on call, and so is the errand's one.
pub const choir = visit("Choir", :port, [:saturday], "11:00", "12:00", [:doctor], :first_and_third)
pub const errand = visit("Errand", :port, [:saturday], "13:00", "14:00", [:doctor])

// Monday's first boat leaves before the Sunday on call is over, so these two need the same shift.
pub const sunday_lunch = visit("Lunch", :port, [:sunday], "12:00", "14:00", [:doctor])

pub const monday_course =
  visit("Course", :port, [:monday], "08:00", "10:00", [:doctor], :only_second)

pub const dentist = visit("Dentist", :town, [:tuesday], "11:00", "13:00")

// It's on the dentist's day, and too far away to get to from there.
pub fn meeting(from: Str) -> Commitment { visit("Meeting", :city, [:tuesday], from, "14:00") }

// It ends in time for February's last bus, so relief is all that it needs.
pub const short_training = Commitment {
  ..samples.training,
  schedule: Schedule { ..samples.training.schedule, until: time("13:55") },
}

// They end in time for February's last boat, so only gales get in their way.
pub const short_shifts = Commitment {
  ..samples.harbour_shifts,
  schedule: Schedule { ..samples.harbour_shifts.schedule, until: time("14:50") },
}

pub const busy_household = [
  samples.office.bent([:extra_nights(3)]),
  samples.high_school.bent([:extra_nights(7)]),
  samples.parents.bent([:relief, :extra_nights(2)]),
  samples.training.bent([:let_go]),
]

// The commitments are given the ids 1, 2, 3 and so on, as they are when they're added on the page.
pub fn answers_with(commitments: [Commitment], household: Household = everyone) -> Answers {
  var answers = Answers { household }
  for commitment in commitments { answers.add(commitment) }
  answers
}

pub fn plan(commitments: [Commitment], season: Season, weather: Weather = :ordinary) -> Month {
  plan_month(Answers { ..answers_with(commitments), weather }, season)
}
