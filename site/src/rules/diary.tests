import ./clock { Span, minute_of, time }
import ./refusal { refusal_of }
import ./rota
import ./timetable { Timetable }
import ./trip { shortest_trip }
import ./unkept { Refusal }

fn june(relief_limit: Size) -> Diary {
  Diary(Timetable(:summer, :mild).running, rota.rota([]), relief_limit)
}

fn town_trip(diary: Diary, party: [Person], day: Int, from: Str, until: Str) -> Booking {
  stay = Span { from: minute_of(day, time(from)), until: minute_of(day, time(until)) }
  trip = shortest_trip(diary.running.value, :town, stay) else panic("there's no trip")
  Booking { commitment_id: 1, party, spans: [stay], trip }
}

test "the first boat on Tuesday leaves during Monday's night on call" {
  diary = june(6)
  early = town_trip(diary, [:doctor], 1, "09:00", "12:00")
  expect diary.uncovered(early).map(shift => (shift.day, shift.duty.name))
    == [(0, "night"), (1, "surgery")]
  expect refusal_of(diary, early, may_use_relief: false) == Refusal.on_duty
  expect refusal_of(diary, early, may_use_relief: true) is none
  expect refusal_of(june(1), early, may_use_relief: true) == Refusal.relief_used_up
}

test "only the doctor needs cover" {
  diary = june(0)
  expect refusal_of(diary, town_trip(diary, [:partner], 1, "09:00", "12:00"), false) is none
}

test "two trips in one shift need only one relief doctor" {
  var diary = june(2)
  diary.book(town_trip(diary, [:doctor], 5, "09:00", "10:00"))
  later = town_trip(diary, [:doctor], 5, "17:30", "17:40")
  expect diary.uncovered(later).map(shift => shift.day) == [6]
}

test "nobody can be in two places at once, but two people can" {
  var diary = june(0)
  diary.book(town_trip(diary, [:partner, :children], 1, "09:00", "12:00"))
  expect refusal_of(diary, town_trip(diary, [:partner], 1, "11:00", "15:00"), true)
    is some(:same_time(_))
  expect refusal_of(diary, town_trip(diary, [:teenager], 1, "11:00", "15:00"), true) is none
}

test "nights away are counted for each person" {
  var diary = june(0)
  diary.book(town_trip(diary, [:partner], 0, "08:00", "18:00"))
  expect diary.nights_away(:partner) == Set.of([-1, 0])
  expect diary.nights_away(:doctor).size == 0
}
