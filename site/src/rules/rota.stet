// The doctor's duties. The island has two doctors, who take turns on call.
import ./clock { Span, Weekday, days_a_month, minute_of, time, weekday_of }
import ./timetable { margin_days }

pub table Duty | label: Str              | from: Str | until: Str | days_later: Int {
  surgery      | "Surgery"               | "08:30"   | "17:30"    | 0
  night        | "Night on call"         | "17:30"   | "08:30"    | 1
  weekend      | "Day and night on call" | "08:30"   | "08:30"    | 1
}

// A relief doctor is booked for whole shifts. `day` is the one that the shift begins on.
pub data Shift { day: Int, duty: Duty, span: Span }

pub fn Shift.is_on_call(self) -> Bool { @duty != :surgery }

table duties(weekday: Weekday, has_weekend: Bool) -> List<Duty> {
  :monday or :wednesday | _    => [:surgery, :night]
  :tuesday or :thursday | _    => [:surgery]
  :friday               | true => [:night]
  :saturday or :sunday  | true => [:weekend]
  _                     | _    => []
}

// Every shift for as long as there's a timetable, in order. The first and third weekends of the
// month are on call.
pub fn rota() -> List<Shift> {
  var shifts = List<Shift>()
  for day in -margin_days - 1..days_a_month + margin_days {
    has_weekend = day.floor_div(7).floor_mod(2) == 0
    for duty in duties(weekday_of(day), has_weekend) {
      from = minute_of(day, time(duty.from))
      until = minute_of(day + duty.days_later, time(duty.until))
      shifts.push(Shift { day, duty, span: Span { from, until } })
    }
  }

  shifts
}
