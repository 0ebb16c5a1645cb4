// Turns the printed timetables and the gales into the sailings, buses and coaches of one month.
import ./clock { Span, days_a_month, minute_of, time, weekday_of }
import ./route { Direction, Hop, Leg }
import ./season { Season, Weather, gales }
import ./services { services }

// Trips can run over either end of the month, so the timetable does too.
pub const margin_days = 7

pub type Timetable {
  pub readonly printed: List<Leg>,
  pub readonly gales: List<Span>,
  pub readonly running: List<Leg>,
}
  // What runs is all that's printed, apart from the ferries that would be at sea in a gale.
  claim every leg in @running { @printed.has(leg) and not is_cancelled(leg, @gales) }
  claim every leg in @printed { is_cancelled(leg, @gales) or @running.has(leg) }

pub fn Timetable.new(season: Season, weather: Weather) -> Timetable {
  Timetable.of(printed_legs(season), gales(season, weather))
}

pub fn Timetable.of(printed: [Leg], gales: [Span]) -> Timetable {
  claim result.printed == printed and result.gales == gales

  Timetable { printed, gales, running: printed.filter(leg => not is_cancelled(leg, gales)) }
}

pub fn Timetable.cancelled(self) -> List<Leg> { @printed.filter(leg => is_cancelled(leg, @gales)) }

fn is_cancelled(leg: Leg, gales: [Span]) -> Bool {
  claim if leg.hop.mode == :ferry and not result {
    every gale in gales {
      every minute in leg.departs..leg.arrives() { not gale.includes(minute) }
    }
  }

  leg.hop.mode == :ferry and gales.any(gale => gale.overlaps(leg.span()))
}

fn printed_legs(season: Season) -> List<Leg> {
  rows = services(season)
  var legs = List<Leg>()
  for day in -margin_days..days_a_month + margin_days {
    for service in rows.filter(row => row.days.include(weekday_of(day))) {
      for direction in Direction.all {
        hop = Hop { mode: service.mode, direction }
        for departure in service.departures(direction).words() {
          legs.push(Leg { hop, departs: minute_of(day, time(departure)) })
        }
      }
    }
  }

  legs
}
