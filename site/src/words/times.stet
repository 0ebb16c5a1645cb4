// Days and times, as a person would say them.
import ../rules/clock { day_of, time_text, weekday_of }
import ../rules/season { Season }

pub fn duration_text(minutes: Int) -> Text {
  if minutes < 60 { "{minutes} min" } else { "{minutes / 60} h {(minutes % 60).zero_pad(2)}" }
}

pub fn day_text(season: Season, day: Int) -> Text { "{weekday_of(day).short} {season.date(day)}" }

pub fn moment_text(minute: Int) -> Text { "{weekday_of(day_of(minute)).short} {time_text(minute)}" }

expect [35, 65, 150].map(duration_text) == ["35 min", "1 h 05", "2 h 30"]
expect day_text(:winter, 8) == "Tue 9 February"
