// Describes a trip's nights and its cover.
import ../rules/clock { weekday_of }
import ../rules/nights { Cause, Night }
import ../rules/season { Season }
import ./lists { listed }

// Such as "3 nights away: 1 planned and 2 forced by the timetable".
pub fn nights_text(nights: [Night]) -> Text {
  if nights.is_empty() { return "No nights away" }
  "{nights.size.with_noun("night", "nights")} away: {causes_text(nights)}"
}

pub fn causes_text(nights: [Night]) -> Text {
  listed(Cause.all.filter_map(cause => {
    count = nights.count(night => night.cause == cause)
    if count > 0 { "{count} {cause.label}" } else { none }
  }))
}

// On a trip of over a week, the day's name isn't enough to tell its nights apart.
pub fn beds_text(nights: [Night], season: Season) -> Text {
  beds = nights.map(night => {
    number = if nights.size > 7 { " {season.day_number(night.day)}" } else { "" }
    "{weekday_of(night.day).short}{number} in {night.bed.label}"
  })

  beds.join(", ")
}
