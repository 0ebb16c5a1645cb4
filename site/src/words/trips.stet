// Describes a trip's nights and its cover.
import ../rules/clock { weekday_of }
import ../rules/nights { Cause, Night }
import ./lists { listed }

// Such as "3 nights away: 1 planned and 2 forced by the timetable".
pub fn nights_text(nights: [Night]) -> Text {
  if nights.is_empty() { return "No nights away" }
  "{nights.size.with_noun("night", "nights")} away: {causes_text(nights)}"
}

pub fn causes_text(nights: [Night]) -> Text {
  listed(Cause.all.filter_map(cause => {
    count = nights.count(night => night.cause == cause)
    if count > 0 { "{count} {cause.label}" } else { none }
  }))
}

pub fn beds_text(nights: [Night]) -> Text {
  nights.map(night => "{weekday_of(night.day).short} in {night.bed.label}").join(", ")
}
