// Turns the printed timetables and the gales into the sailings, buses and coaches of one month.
import ./clock { Span, day_of, days_a_month, minute_of, time, weekday_of }
import ./route { Direction, Hop, Leg }
import ./season { Season, Weather, gales, is_gale }
import ./services { Service, services }

// Trips can run over either end of the month, so the timetable does too.
pub const margin_days = 7

pub type Timetable {
  pub readonly printed: List<Leg>,
  pub readonly gales: List<Span>,
  pub readonly running: List<Leg>,
}
  // What runs is all that's printed, apart from the ferries that would be at sea in a gale.
  claim every leg in @running { @printed.has(leg) and not is_cancelled(leg, @gales) }
  claim every leg in @printed { is_cancelled(leg, @gales) or @running.has(leg) }

// Whether a row of the season's timetables has this departure, on this day of the week.
pub spec fn is_printed(leg: Leg, season: Season) -> Bool {
  -margin_days <= day_of(leg.departs) < days_a_month + margin_days
    and any service in services(season) { lists(service, leg) }
}

// A ferry is at sea for 65 minutes. Buses and coaches run in any weather.
pub spec fn meets_a_gale(leg: Leg, season: Season, weather: Weather) -> Bool {
  leg.hop.mode == :ferry
    and any minute in leg.departs..leg.departs + 65 { is_gale(season, weather, minute) }
}

pub spec fn Timetable.is_for(self, season: Season, weather: Weather) -> Bool {
  every leg: Leg { @printed.has(leg) == is_printed(leg, season) }
    and every leg in @printed { @running.has(leg) == not meets_a_gale(leg, season, weather) }
}

pub fn Timetable.new(season: Season, weather: Weather) -> Timetable {
  claim result.is_for(season, weather)

  stormy = gales(season, weather)
  prove every leg: Leg {
    if is_cancelled(leg, stormy) { meets_a_gale(leg, season, weather) }
  } by {
    prove every gale in stormy {
      if gale.includes(max(gale.from, leg.departs)) {
        is_gale(season, weather, max(gale.from, leg.departs))
      }
    }
  }

  Timetable.of(printed_legs(season), stormy)
}

pub fn Timetable.of(printed: [Leg], gales: [Span]) -> Timetable {
  claim result.printed == printed and result.gales == gales

  Timetable { printed, gales, running: printed.filter(leg => not is_cancelled(leg, gales)) }
}

pub fn Timetable.cancelled(self) -> List<Leg> { @printed.filter(leg => is_cancelled(leg, @gales)) }

fn is_cancelled(leg: Leg, gales: [Span]) -> Bool {
  claim if leg.hop.mode == :ferry and not result {
    every gale in gales {
      every minute in leg.departs..leg.arrives() { not gale.includes(minute) }
    }
  }

  claim if result and every gale in gales { gale.from < gale.until } {
    leg.hop.mode == :ferry and any gale in gales {
      minute = max(gale.from, leg.departs)
      minute < leg.arrives() and gale.includes(minute)
    }
  }

  leg.hop.mode == :ferry and gales.any(gale => gale.overlaps(leg.span()))
}

fn printed_legs(season: Season) -> List<Leg> {
  claim every leg: Leg { result.has(leg) == is_printed(leg, season) }

  rows = services(season)
  days = List.filled_by(days_a_month + 2 * margin_days, i => i - margin_days)
  prove every day in -margin_days..days_a_month + margin_days { days.has(day) }
  days.flat_map(day => legs_that_day(rows, day))
}

fn legs_that_day(rows: [Service], day: Int) -> List<Leg> {
  claim every leg: Leg {
    result.has(leg) == (day_of(leg.departs) == day and any service in rows { lists(service, leg) })
  }

  rows.flat_map(service => legs_on(service, day))
}

spec fn lists(service: Service, leg: Leg) -> Bool {
  day = day_of(leg.departs)
  service.mode == leg.hop.mode
    and service.days.include(weekday_of(day))
    and any departure in service.departures(leg.hop.direction).words() {
      leg.departs == day * 1440 + time(departure)
    }
}

fn legs_on(service: Service, day: Int) -> List<Leg> {
  claim every leg: Leg {
    result.has(leg) == (day_of(leg.departs) == day and lists(service, leg))
  }

  if not service.days.include(weekday_of(day)) { return [] }
  Direction.all.flat_map(direction => {
    hop = Hop { mode: service.mode, direction }
    service.departures(direction)
      .words()
      .list()
      .map(it => Leg { hop, departs: minute_of(day, time(it)) })
  })
}
