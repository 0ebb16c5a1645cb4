// Days and times, as a person would say them.
import ../rules/clock { Span, day_of, time_text, weekday_of }
import ../rules/season { Season }

pub fn duration_text(minutes: Int) -> Text {
  if minutes < 60 { "{minutes} min" } else { "{minutes / 60} h {(minutes % 60).zero_pad(2)}" }
}

pub fn day_text(season: Season, day: Int) -> Text {
  "{weekday_of(day).short} {season.day_and_month(day)}"
}

pub fn moment_text(minute: Int) -> Text { "{weekday_of(day_of(minute)).short} {time_text(minute)}" }

// After a week, the days' names would come round again.
pub fn away_text(season: Season, away: Span) -> Text {
  if away.nights().size < 7 {
    return "from {moment_text(away.from)} to {moment_text(away.until)}"
  }

  "from {dated_text(season, away.from)} to {dated_text(season, away.until)}"
}

fn dated_text(season: Season, minute: Int) -> Text {
  "{day_text(season, day_of(minute))} at {time_text(minute)}"
}

pub fn span_text(season: Season, span: Span) -> Text {
  is_overnight = day_of(span.from) != day_of(span.until)
  until = if is_overnight { moment_text(span.until) } else { time_text(span.until) }
  "{day_text(season, day_of(span.from))}, {time_text(span.from)} to {until}"
}

expect [35, 65, 150].map(duration_text) == ["35 min", "1 h 05", "2 h 30"]
expect day_text(:winter, 8) == "Tue 9 February"
