// The printed timetables, which are made up.
import ./clock { Weekday }
import ./route { Direction, Mode }
import ./season { Season }

pub table Days       | label: Str   | first: Weekday | last: Weekday {
  daily              | "Every day"  | :monday        | :sunday
  monday_to_saturday | "Mon to Sat" | :monday        | :saturday
  monday_to_thursday | "Mon to Thu" | :monday        | :thursday
  monday_to_friday   | "Mon to Fri" | :monday        | :friday
  friday             | "Friday"     | :friday        | :friday
  saturday           | "Saturday"   | :saturday      | :saturday
  sunday             | "Sunday"     | :sunday        | :sunday
}

pub fn Days.include(self, weekday: Weekday) -> Bool {
  claim result == match self {
    :daily => true
    :monday_to_saturday => weekday != :sunday
    :monday_to_friday => weekday is not :saturday | :sunday
    :monday_to_thursday => weekday is not :friday | :saturday | :sunday
    :friday => weekday == :friday
    :saturday => weekday == :saturday
    :sunday => weekday == :sunday
  }

  Int(@first) <= Int(weekday) <= Int(@last)
}

// One row of a timetable, with its departures in each direction.
pub data Service { mode: Mode, days: Days, outward: Text, homeward: Text }

pub fn Service.departures(self, direction: Direction) -> Str {
  if direction == :outward { @outward } else { @homeward }
}

fn row(mode: Mode, days: Days, outward: Str, homeward: Str) -> Service {
  Service { mode, days, outward, homeward }
}

pub fn services(season: Season) -> List<Service> {
  match season {
    :summer => [
      row(:ferry, :monday_to_thursday, "06:40 10:00 15:20", "08:10 11:30 17:00"),
      row(:ferry, :friday, "06:40 10:00 15:20 18:40", "08:10 11:30 17:00 20:20"),
      row(:ferry, :saturday, "06:40 10:00 15:20", "08:10 11:30 17:00"),
      row(:ferry, :sunday, "10:00 15:20", "11:30 17:00"),
      row(:bus, :monday_to_saturday, "07:55 11:20 16:40 20:00", "07:10 10:30 15:55 17:45 19:20"),
      row(:bus, :sunday, "11:20 16:40", "10:30 15:55"),
      row(:coach, :daily, "08:45 12:10 17:30", "07:40 13:00 16:30"),
    ]
    :winter => [
      row(:ferry, :monday_to_thursday, "08:20 13:50", "09:50 15:20"),
      row(:ferry, :friday, "08:20 15:20", "09:50 17:00"),
      row(:ferry, :saturday, "08:20 13:50", "09:50 15:20"),
      row(:ferry, :sunday, "13:50", "15:20"),
      row(:bus, :monday_to_friday, "07:55 09:40 15:10 16:40", "08:50 14:15 15:55 17:45"),
      row(:bus, :saturday, "09:30 15:10", "08:50 14:15"),
      row(:bus, :sunday, "15:10", "14:15"),
      row(:coach, :daily, "10:30 17:30", "11:20 17:00"),
    ]
  }
}
