// The two sample months, and the weather in them.
import json { Json }
import ./clock { Span, minute_of, minutes_a_day, time }

pub table Season | label: Str | month: Str | month_before: Str | month_after: Str | days: Int {
  summer         | "Summer"   | "June"     | "May"             | "July"           | 30
  winter         | "Winter"   | "February" | "January"         | "March"          | 28
}

pub Season is Json

// Each kind of winter has all the gales of the ones above it. A calm one has none, and is only used
// to tell what the timetable does from what the gales do.
pub table Weather | label: Str | phrase: Str {
  calm            | "Calm"     | "a calm winter"
  mild            | "Mild"     | "a mild winter"
  ordinary        | "Ordinary" | "an ordinary winter"
  wild            | "Wild"     | "a wild winter"
}

pub Weather is Json

// A gale stops the boat for both halves of a round trip, so she's never left on the wrong side.
type Part = morning | afternoon | all_day

data Gale { day_number: Int, part: Part, comes_in: Weather }

const february_gales = [
  Gale { day_number: 2, part: :afternoon, comes_in: :wild },
  Gale { day_number: 4, part: :afternoon, comes_in: :ordinary },
  Gale { day_number: 8, part: :all_day, comes_in: :wild },
  Gale { day_number: 9, part: :all_day, comes_in: :mild },
  Gale { day_number: 10, part: :morning, comes_in: :ordinary },
  Gale { day_number: 14, part: :all_day, comes_in: :ordinary },
  Gale { day_number: 18, part: :all_day, comes_in: :wild },
  Gale { day_number: 19, part: :afternoon, comes_in: :ordinary },
  Gale { day_number: 20, part: :all_day, comes_in: :wild },
  Gale { day_number: 24, part: :morning, comes_in: :mild },
  Gale { day_number: 26, part: :afternoon, comes_in: :wild },
]

fn Gale.span(self) -> Span {
  (from, until) = match @part {
    :morning => (0, Int(time("12:00")))
    :afternoon => (Int(time("12:00")), minutes_a_day)
    :all_day => (0, minutes_a_day)
  }

  Span { from: minute_of(@day_number - 1, from), until: minute_of(@day_number - 1, until) }
}

// The gales in each kind of winter, by day. They're written out again, and in another way, so that
// a slip in the list above or in reading it can't change these too.
pub spec fn is_gale(season: Season, weather: Weather, minute: Int) -> Bool {
  opaque

  number = minute.floor_div(1440) + 1
  is_morning = minute.floor_mod(1440) < 12 * 60
  mild = number == 9 or (number == 24 and is_morning)
  ordinary = mild
    or number == 14
    or if is_morning { number == 10 } else { number == 4 or number == 19 }
  wild = ordinary
    or number == 8
    or number == 18
    or number == 20
    or (not is_morning and (number == 2 or number == 26))

  season == :winter and match weather {
    :calm => false
    :mild => mild
    :ordinary => ordinary
    :wild => wild
  }
}

// The times at which no ferry sails.
pub fn gales(season: Season, weather: Weather) -> List<Span> {
  claim every minute: Int {
    result.any(gale => gale.includes(minute)) == is_gale(season, weather, minute)
  }

  claim every gale in result { gale.from < gale.until }

  if season == :summer { return [] }

  // Taking one gale at a time keeps the proof short.
  prove every gale in february_gales {
    every minute: Int {
      if Int(gale.comes_in) <= Int(weather) and gale.span().includes(minute) {
        is_gale(season, weather, minute)
      }
    }
  }

  prove every minute: Int {
    if is_gale(season, weather, minute) {
      any gale in february_gales {
        Int(gale.comes_in) <= Int(weather) and gale.span().includes(minute)
      }
    }
  }

  february_gales.filter(gale => Int(gale.comes_in) <= Int(weather)).map(gale => gale.span())
}

// A day's number in its own month. Both sample months follow one of 31 days.
pub fn Season.day_number(self, day: Int) -> Int {
  if day < 0 { day + 32 } else { day % @days + 1 }
}

// Such as "9 February".
pub fn Season.day_and_month(self, day: Int) -> Text {
  month = if day < 0 { @month_before } else if day >= @days { @month_after } else { @month }
  "{@day_number(day)} {month}"
}
