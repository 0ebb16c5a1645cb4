import ./answers { Answers }
import ./clock { Span, day_of }
import ./commitment { Commitment }
import ./fixtures { everyone, plan }
import ./month { plan_month }
import ./route { Destination }
import ./samples
import ./schedule { Schedule }
import ./season { Season, Weather }
import ./timetable { Timetable }

fn days_away(nights: [Night], cause: Cause) -> List<Int> {
  nights.filter(night => night.cause == cause).map(night => night.day + 1)
}

test "a winter weekend in Glasgow has nights of all three kinds" {
  // They'd come home on Monday 8 or 15 February, but a wild winter has a gale on the 8th and 9th.
  schedule = Schedule { ..samples.parents.schedule, weeks: :only_first }
  stay = Commitment { ..samples.parents, schedule }.bent([:without_doctor, :extra_nights(9)])
  nights = nights_away(plan([stay], :winter, :wild), :partner)
  expect days_away(nights, :planned) == [6]
  expect days_away(nights, :timetable) == [5, 7]
  expect days_away(nights, :gale) == [8, 9]
  expect nights.map(night => night.bed) == [Place.city, :city, :town, :port, :port]
}

test "a trip that isn't made takes no nights" {
  expect nights_away(plan([samples.office], :winter), :partner) == []
}

test "a sitter is needed when the partner is away on a night on call" {
  february = plan([samples.office.bent([:extra_nights(9)])], :winter, :mild)
  expect sitter_nights(february, everyone).map(day => day + 1) == [1, 3, 8, 10, 15, 17, 22, 24]
  expect sitter_nights(february, Household { has_partner: true }) == []
}

test "a doctor with no partner needs a sitter for every night on call" {
  single = Household { has_children: true }
  expect sitter_nights(plan_month(Answers { household: single }, :summer), single).size == 14
}

// A slow model, which knows nothing of hops. It rides every service in turn, in any direction, and
// notes how soon each place can be reached.
fn soonest(in_order: [Leg], start: Place, ready: Int, end: Place) -> Int {
  var reached = List.filled(Place.all.size, 1_000_000)
  reached[Int(start)] = ready
  for leg in in_order {
    notice = if leg.hop.mode == :ferry { 20 } else { 10 }
    if reached[Int(leg.hop.from())] + notice <= leg.departs {
      reached[Int(leg.hop.to())] = min(reached[Int(leg.hop.to())], leg.arrives())
    }
  }

  reached[Int(end)]
}

fn model_nights(legs: [Leg], place: Place, spans: [Span]) -> Set<Int> {
  in_order = legs.sorted_by(leg => leg.departs)
  var nights = Set<Int>()
  for span in spans {
    var leaves = day_of(span.from)
    while soonest(in_order, :island, leaves * 1440, place) + 10 > span.from { leaves -= 1 }
    home = soonest(in_order, place, span.until + 10, :island)
    for day in leaves..day_of(home) { nights.add(day) }
  }

  nights
}

test "the nights and their causes match the model" (
  schedule: Schedule,
  place: Destination,
  season: Season,
  weather: Weather,
) {
  set_time_limit(120s)
  month = plan(
    [Commitment { ..samples.office, schedule, place }.bent([:extra_nights(99)])],
    season,
    weather,
  )
  nights = nights_away(month, :partner)
  timetable = Timetable(season, weather)
  expect month.diary.lost == []
  expect Set.of(nights.map(it => it.day))
    == model_nights(timetable.running, place, schedule.spans())
  expect Set.of(nights.filter(it => it.cause != :gale).map(it => it.day))
    == model_nights(timetable.printed, place, schedule.spans())
}

test "relief frees a night on call, but only if the doctor is still on the island" {
  single = Household { has_children: true }
  sitter_days = [
    samples.training.schedule,
    Schedule { ..samples.training.schedule, from: 480 },
  ].map(schedule => {
    training = Commitment { ..samples.training, schedule }.bent([:relief, :extra_nights(1)])
    june = plan_month(Answers { household: single, commitments: [training] }, :summer)
    sitter_nights(june, single).map(day => day + 1)
  })

  // Wednesday 17 is covered both times. For a start at 08:00, the doctor sleeps on the mainland.
  expect not sitter_days[0].has(17) and sitter_days[0].size == 13
  expect sitter_days[1].has(17) and sitter_days[1].size == 14
}

test "a sitter is needed on a trip's nights just before and just after the month" {
  both =
    Commitment { ..samples.clinic, party: [:doctor, :partner] }.bent([:relief, :extra_nights(1)])

  // For Monday 1 February at 09:30, they have to leave on Sunday 31 January.
  first = Commitment { ..both, schedule: Schedule { ..both.schedule, weeks: :only_first } }
  expect sitter_nights(plan([first], :winter), everyone) == [-1]

  // The partner is away from Sunday 28 June until Tuesday, and the doctor is on call on Monday.
  schedule = Schedule {
    ..samples.parents.schedule,
    weekdays: [:sunday],
    weeks: :only_fourth,
    nights: 2,
  }

  last = Commitment { ..samples.harbour_shifts, schedule }
  expect sitter_nights(plan([last], :summer), everyone) == [28]
}
