// When a commitment falls in a month.
import json { Json }
import ./clock { Span, TimeOfDay, Weekday, days_a_month, minute_of, weekday_of }

pub const max_stay_nights = 4

pub type StayNights = Int where 0 <= it <= max_stay_nights

// It falls in the week numbered `first`, counting from 0, and then every `gap` weeks.
pub table Weeks     | label: Str                 | first: Int | gap: Int {
  all_four          | "Every week"               | 0          | 1
  first_and_third   | "First and third weeks"    | 0          | 2
  second_and_fourth | "Second and fourth weeks"  | 1          | 2
  only_first        | "First week of the month"  | 0          | 4
  only_second       | "Second week of the month" | 1          | 4
  only_third        | "Third week of the month"  | 2          | 4
  only_fourth       | "Fourth week of the month" | 3          | 4
}

pub Weeks is Json

// It begins at `from` on each of the weekdays, and ends at `until`, that many nights later.
pub data Schedule is Json {
  weekdays: List<Weekday>,
  weeks: Weeks,
  from: TimeOfDay,
  until: TimeOfDay,
  nights: StayNights = 0,
} where weekdays.size > 0 and (nights > 0 or from < until)

// The weeks that each label names, counting from 1.
spec fn Weeks.include(self, week: Int) -> Bool {
  match self {
    :all_four => true
    :first_and_third => week == 1 or week == 3
    :second_and_fourth => week == 2 or week == 4
    :only_first => week == 1
    :only_second => week == 2
    :only_third => week == 3
    :only_fourth => week == 4
  }
}

// Whether this is one of the dates that the form's answers describe. Day 0 is a Monday.
pub spec fn Schedule.asks_for(self, span: Span) -> Bool {
  day = span.from.floor_div(1440)
  0 <= day < 28
    and @weekdays.any(weekday => Int(weekday) == day % 7)
    and @weeks.include(day / 7 + 1)
    and span.from == day * 1440 + @from
    and span.until == (day + @nights) * 1440 + @until
}

// Whether each date takes some time, and begins and ends later than those before it.
pub spec fn are_in_turn(spans: [Span]) -> Bool {
  every later in 0..spans.size {
    spans[later].from < spans[later].until and every earlier in 0..later {
      spans[earlier].from < spans[later].from and spans[earlier].until < spans[later].until
    }
  }
}

// Each time that it comes round in the month, in order.
pub fn Schedule.spans(self) -> List<Span> {
  claim every span: Span { result.has(span) == @asks_for(span) }
  claim are_in_turn(result)

  days = List.filled_by(days_a_month, day => day)
  prove every day in 0..days_a_month { days[day] == day and days.has(day) }
  chosen = days.filter(day => @falls_on(day))
  prove every span: Span {
    if @asks_for(span) { chosen.has(span.from.floor_div(1440)) }
  }

  chosen.map(day => Span { from: minute_of(day, @from), until: minute_of(day + @nights, @until) })
}

fn Schedule.falls_on(self, day: Int) -> Bool {
  claim if 0 <= day < 28 {
    result == (@weekdays.any(weekday => Int(weekday) == day % 7) and @weeks.include(day / 7 + 1))
  }

  @weekdays.has(weekday_of(day)) and day / 7 % @weeks.gap == @weeks.first
}
