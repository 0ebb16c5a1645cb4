// When a commitment falls in a month.
import json { Json }
import ./clock { Span, TimeOfDay, Weekday, days_a_month, minute_of, weekday_of }

pub const max_stay_nights = 4

pub type StayNights = Int where 0 <= it <= max_stay_nights

// It falls in the week numbered `first`, counting from 0, and then every `gap` weeks.
pub table Weeks     | label: Str                 | first: Int | gap: Int {
  all_four          | "Every week"               | 0          | 1
  first_and_third   | "First and third weeks"    | 0          | 2
  second_and_fourth | "Second and fourth weeks"  | 1          | 2
  only_first        | "First week of the month"  | 0          | 4
  only_second       | "Second week of the month" | 1          | 4
  only_third        | "Third week of the month"  | 2          | 4
  only_fourth       | "Fourth week of the month" | 3          | 4
}

pub Weeks is Json

// It begins at `from` on each of the weekdays, and ends at `until`, that many nights later.
pub data Schedule is Json {
  weekdays: List<Weekday>,
  weeks: Weeks,
  from: TimeOfDay,
  until: TimeOfDay,
  nights: StayNights = 0,
} where weekdays.size > 0 and (nights > 0 or from < until)

// Each time that it comes round in the month, in order.
pub fn Schedule.occasions(self) -> List<Span> {
  days = List.filled_by(days_a_month, day => day)
  days
    .filter(day => @falls_on(day))
    .map(day => Span { from: minute_of(day, @from), until: minute_of(day + @nights, @until) })
}

fn Schedule.falls_on(self, day: Int) -> Bool {
  @weekdays.has(weekday_of(day)) and day / 7 % @weeks.gap == @weeks.first
}
