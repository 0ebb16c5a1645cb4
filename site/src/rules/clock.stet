// Time in a sample month, which is four weeks long and begins on a Monday. A moment is a count of
// minutes from the start of that Monday, which is day 0. A trip can begin before the month or end
// after it, so days and minutes may be negative.
import json { Json }

pub const minutes_a_day = 1440
pub const weeks_a_month = 4
pub const days_a_month = 7 * weeks_a_month

// A timetable only covers a few weeks, so adding to one of its times can't overflow.
pub type Minute = Int where -1_000_000 <= it <= 1_000_000
pub type TimeOfDay = Int where 0 <= it < minutes_a_day

pub table Weekday | label: Str  | short: Str {
  monday          | "Monday"    | "Mon"
  tuesday         | "Tuesday"   | "Tue"
  wednesday       | "Wednesday" | "Wed"
  thursday        | "Thursday"  | "Thu"
  friday          | "Friday"    | "Fri"
  saturday        | "Saturday"  | "Sat"
  sunday          | "Sunday"    | "Sun"
}

pub Weekday is Json

pub fn weekday_of(day: Int) -> Weekday {
  claim Int(result) == day.floor_mod(7) and (result == :monday) == (day.floor_mod(7) == 0)

  Weekday.all[day.floor_mod(7)]
}

pub fn day_of(minute: Int) -> Int { minute.floor_div(minutes_a_day) }

pub fn minute_of(day: Int, time: Int) -> Int { day * minutes_a_day + time }

// Reads a time such as "08:30".
pub fn parse_time(text: Str) -> TimeOfDay? {
  (hours_text, rest) = text.cut(':')
  hours = try hours_text.parse_digits(10)
  minutes = try (try rest).parse_digits(10)
  if hours > 23 or minutes > 59 { return none }
  TimeOfDay.of(hours * 60 + minutes)
}

// Reads a time that's written in the source, where a mistake is a bug.
pub fn time(text: Str) -> TimeOfDay { parse_time(text) else panic("that isn't a time of day") }

// What a clock shows at this minute.
pub fn time_text(minute: Int) -> Text {
  since_midnight = minute.floor_mod(minutes_a_day)
  "{(since_midnight / 60).zero_pad(2)}:{(since_midnight % 60).zero_pad(2)}"
}

// The minutes from `from` up to `until`, which isn't one of them.
pub data Span { from: Int, until: Int }

pub fn Span.includes(self, minute: Int) -> Bool { @from <= minute < @until }

pub fn Span.overlaps(self, other: Span) -> Bool {
  claim every minute: Int {
    if @includes(minute) and other.includes(minute) { result }
  }

  claim if result and @from < @until and other.from < other.until {
    @includes(max(@from, other.from)) and other.includes(max(@from, other.from))
  }

  @from < other.until and other.from < @until
}

// A night is named by the day that it ends, and belongs to a span that lasts until its midnight.
pub spec fn Span.reaches_midnight(self, day: Int) -> Bool {
  @from < (day + 1) * minutes_a_day <= @until
}

pub fn Span.includes_night(self, day: Int) -> Bool {
  claim result == @reaches_midnight(day)

  day_of(@from) <= day < day_of(@until)
}

pub fn Span.nights(self) -> List<Int> {
  claim every day: Int { result.has(day) == @reaches_midnight(day) }
  claim every i in 1..result.size { result[i] == result[i - 1] + 1 }
  claim result == range_list(day_of(@from), day_of(@until))

  first = day_of(@from)
  nights = List.filled_by(max(day_of(@until) - first, 0), i => first + i)
  prove every day: Int {
    if @reaches_midnight(day) { nights[day - first] == day }
  }

  nights
}
