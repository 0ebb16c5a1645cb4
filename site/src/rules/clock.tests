expect parse_time("08:30") == some(510)
expect parse_time("23:59") == some(1439)
expect ["", "8", "24:00", "08:60", "-1:00", "08:"].all(text => parse_time(text) is none)

test "a time reads back as it's written" (minute: TimeOfDay) {
  expect parse_time(time_text(minute)) == minute
}

test "the days before the month count backward from Sunday" {
  expect day_of(-1) == -1 and weekday_of(-1) == :sunday
  expect time_text(-1) == "23:59"
}

test "a night is counted for each midnight, however short the time away" {
  expect Span { from: time("00:00"), until: time("23:59") }.nights() == []
  expect Span { from: time("23:59"), until: minute_of(1, 0) }.nights() == [0]
  expect Span { from: minute_of(-1, 600), until: minute_of(2, 300) }.nights() == [-1, 0, 1]
}

test "spans that only touch don't overlap" {
  expect not Span { from: 0, until: 60 }.overlaps(Span { from: 60, until: 90 })
  expect Span { from: 0, until: 61 }.overlaps(Span { from: 60, until: 90 })
}
