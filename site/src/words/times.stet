// Days and times, as a person would say them.

pub fn duration_text(minutes: Int) -> Text {
  if minutes < 60 { "{minutes} min" } else { "{minutes / 60} h {(minutes % 60).zero_pad(2)}" }
}

expect [35, 65, 150].map(duration_text) == ["35 min", "1 h 05", "2 h 30"]
