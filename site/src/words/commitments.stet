// Describes a commitment.
import ../rules/clock { Weekday, time_text, weekday_of }
import ../rules/commitment { Commitment }
import ../rules/household { Household, Person }
import ../rules/schedule { Schedule }
import ./lists { capitalized, listed }

pub fn party_text(party: [Person]) -> Text { listed(party.map(person => person.object)) }

pub fn weekdays_text(weekdays: [Weekday]) -> Text {
  days = Weekday.all.filter(day => weekdays.has(day))
  [first, .., last] = days else return listed(days.map(day => day.label))
  if days.size > 2 and Int(last) - Int(first) == days.size - 1 {
    return "{first.label} to {last.label}"
  }

  listed(days.map(day => day.label))
}

pub fn hours_text(schedule: Schedule) -> Text {
  hours = "{time_text(schedule.from)} to {time_text(schedule.until)}"
  match schedule.nights {
    0 => hours
    1 => "{hours} the next day"
    else => "{hours}, {schedule.nights} days later"
  }
}

// What was asked for, before any bending.
pub fn summary(commitment: Commitment, household: Household) -> Text {
  party = household.people().filter(person => commitment.party.has(person))
  schedule = commitment.schedule
  [
    "{capitalized(party_text(party))} in {commitment.place.label}",
    "{weekdays_text(schedule.weekdays)}, {hours_text(schedule)}",
    schedule.weeks.label,
  ].join(" · ")
}

expect weekdays_text([:friday]) == "Friday"
expect weekdays_text([:wednesday, :tuesday]) == "Tuesday and Wednesday"
expect weekdays_text([:monday, :tuesday, :wednesday]) == "Monday to Wednesday"
expect weekdays_text([:monday, :wednesday, :friday]) == "Monday, Wednesday and Friday"
