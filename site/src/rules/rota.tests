fn duty_at(day: Int, at: Str) -> Duty? {
  rota([]).first_where(shift => shift.span.includes(minute_of(day, time(at))))?.duty
}

test "the doctor is on call on Monday and Wednesday nights, and every other weekend" {
  nights = rota([]).filter(shift => shift.is_on_call() and 0 <= shift.day < days_a_month)
  expect nights.map(shift => shift.day + 1) == [1, 3, 5, 6, 7, 8, 10, 15, 17, 19, 20, 21, 22, 24]
}

test "a weekend on call runs from Friday evening into Monday's surgery" {
  expect duty_at(4, "17:29") is none
  expect duty_at(4, "17:30") == Duty.night
  expect duty_at(6, "03:00") == Duty.weekend
  expect duty_at(7, "08:29") == Duty.weekend
  expect duty_at(7, "08:30") == Duty.surgery
}

test "no two shifts overlap" (swapped: List<Weekend>) {
  shifts = rota(swapped)
  expect every i in 1..shifts.size { shifts[i - 1].span.until <= shifts[i].span.from }
}

// The days of the shifts that are in one rota and not in the other.
fn days_only_in(one: [Shift], other: [Shift]) -> List<Int> {
  one.filter(shift => not other.has(shift)).map(shift => shift.day + 1)
}

test "a swap moves a weekend's three shifts a week later, and no others" {
  (own, first, both) = (rota([]), rota([:first]), rota([:first, :third]))
  expect days_only_in(own, first) == [5, 6, 7] and days_only_in(first, own) == [12, 13, 14]
  expect days_only_in(own, both) == [5, 6, 7, 19, 20, 21]
  expect days_only_in(both, own) == [12, 13, 14, 26, 27, 28]
}
