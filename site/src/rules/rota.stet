// The doctor's duties. The island has two doctors, who take turns on call.
import json { Json }
import ./clock { Span, Weekday, days_a_month, minute_of, time, weekday_of }
import ./timetable { margin_days }

pub table Duty | label: Str              | from: Int     | until: Int    | days_later: Int {
  surgery      | "Surgery"               | time("08:30") | time("17:30") | 0
  night        | "Night on call"         | time("17:30") | time("08:30") | 1
  weekend      | "Day and night on call" | time("08:30") | time("08:30") | 1
}

// A relief doctor is booked for whole shifts. `day` is the one that the shift begins on.
pub data Shift { day: Int, duty: Duty, span: Span }

pub fn Shift.is_on_call(self) -> Bool { @duty != :surgery }

// The applicant's weekends on call in the post's own rota. Weeks are counted from 0.
pub table Weekend | week: Int {
  first           | 0
  third           | 2
}

pub Weekend is Json

pub fn Weekend.saturday(self) -> Int { 7 * @week + Int(Weekday.saturday) }

pub fn Weekend.span(self) -> Span {
  Span {
    from: minute_of(@saturday() - 1, Duty.night.from),
    until: minute_of(@saturday() + 2, Duty.weekend.until),
  }
}

table duties(weekday: Weekday, has_weekend: Bool) -> List<Duty> {
  :monday or :wednesday | _    => [:surgery, :night]
  :tuesday or :thursday | _    => [:surgery]
  :friday               | true => [:night]
  :saturday or :sunday  | true => [:weekend]
  _                     | _    => []
}

// The rota as the first screen words it: "Surgery is Monday to Thursday. You're on call on Monday
// and Wednesday nights, and every other weekend." A day's duty begins at 08:30, and its night at
// 17:30. A weekend that's swapped is worked a week later. The numbers are written out, so that a
// slip in the tables above can't change them too.
pub spec fn duty_due(minute: Int, swapped: [Weekend]) -> Duty? {
  since_opening = minute - (8 * 60 + 30)
  is_night = since_opening.floor_mod(1440) >= 9 * 60
  day = since_opening.floor_div(1440)
  is_swapped = (0 <= day < 14 and swapped.has(:first)) or (14 <= day < 28 and swapped.has(:third))
  has_weekend = if is_swapped { day.floor_mod(14) >= 7 } else { day.floor_mod(14) < 7 }
  match day.floor_mod(7) {
    0 | 2 => if is_night { Duty.night } else { Duty.surgery }
    1 | 3 => if is_night { none } else { Duty.surgery }
    4 => if is_night and has_weekend { Duty.night } else { none }
    else => if has_weekend { Duty.weekend } else { none }
  }
}

// Whether all of a shift is for the duty that's due, and it's dated by the day that it begins.
pub spec fn Shift.is_due(self, swapped: [Weekend]) -> Bool {
  @day == @span.from.floor_div(1440)
    and every minute in @span.from..@span.until { duty_due(minute, swapped) == @duty }
}

// Whether these shifts are all due, and leave out no duty from the first day of the timetable until
// its last boat is in.
pub spec fn is_the_rota(shifts: [Shift], swapped: [Weekend]) -> Bool {
  are_in_order(shifts)
    and every shift in shifts { shift.is_due(swapped) }
    and every minute in -margin_days * 1440..(days_a_month + margin_days) * 1440 + 65 {
      duty_due(minute, swapped) is none or any shift in shifts { shift.span.includes(minute) }
    }
}

// Every shift for as long as there's a timetable, in order. The first and third weekends of the
// month are on call, unless they're swapped.
pub fn rota(swapped: [Weekend]) -> List<Shift> {
  claim is_the_rota(result, swapped)

  var shifts = List<Shift>()
  for day in -margin_days - 1..days_a_month + margin_days {
    invariant every shift in shifts { shift.span.until <= day * 1440 + 510 }

    invariant every minute in -margin_days * 1440..day * 1440 + 510 {
      duty_due(minute, swapped) is none or any shift in shifts { shift.span.includes(minute) }
    }

    shifts.append(shifts_on(day, swapped))
  }

  shifts
}

pub spec fn is_on_duty(shifts: [Shift], minute: Int) -> Bool {
  any shift in shifts { shift.span.from <= minute < shift.span.until }
}

// From 17:30 on a week's Friday until 08:30 on the Monday after.
pub spec fn is_in_weekend(minute: Int, week: Int) -> Bool {
  (7 * week + 4) * 1440 + 1050 <= minute < (7 * week + 7) * 1440 + 510
}

// Between the timetable's ends, the rota has a shift for just the minutes when a duty is due.
pub proof fn is_on_duty_when_due(shifts: [Shift], swapped: [Weekend], minute: Int) {
  require is_the_rota(shifts, swapped) and -7 * 1440 <= minute < 35 * 1440
  claim is_on_duty(shifts, minute) == (duty_due(minute, swapped) is not none)
}

pub spec fn are_in_order(shifts: [Shift]) -> Bool {
  every later in 0..shifts.size {
    shifts[later].span.from < shifts[later].span.until
      and every earlier in 0..later { shifts[earlier].span.until <= shifts[later].span.from }
  }
}

fn shifts_on(day: Int, swapped: [Weekend]) -> List<Shift> {
  spec opening = day * 1440 + 510
  claim are_in_order(result)
  claim every shift in result {
    opening <= shift.span.from and shift.span.until <= opening + 1440
  }

  claim every shift in result { shift.is_due(swapped) }

  claim every minute in opening..opening + 1440 {
    duty_due(minute, swapped) is none or any shift in result { shift.span.includes(minute) }
  }

  week = day.floor_div(7)
  changes_hands = swapped.any(it => week == it.week or week == it.week + 1)
  has_weekend = week.floor_mod(2) == if changes_hands { 1 } else { 0 }
  duties(weekday_of(day), has_weekend).map(duty => {
    span = Span {
      from: minute_of(day, duty.from),
      until: minute_of(day + duty.days_later, duty.until),
    }

    Shift { day, duty, span }
  })
}
