import ../rules/clock { Weekday }
import ../rules/household { Household }
import ../rules/samples
import ../rules/schedule { Schedule, Weeks }

// Where someone would think that a commitment goes, from the words and from where it is now.
fn as_read(text: Str, now: Weeks) -> (List<Weekday>, Weeks) {
  (
    Weekday.all.filter(day => text.contains(day.label)),
    Weeks.all.first_where(it => text.ends_with(unicode.lower(it.label))) else now,
  )
}

test "a move's words say where it goes, and whether that's back where it began" {
  (asked, now, next) = (each(Weeks.all), each(Weeks.all), each(Weeks.all))
  days: List<List<Weekday>> = [[:saturday], [:sunday]]
  (days_now, days_next) = (each(days), each(days))
  schedule = Schedule { ..samples.swimming.schedule, weekdays: [:saturday], weeks: asked }
  before =
    Commitment { ..samples.swimming, schedule }.bent([:relief, :days(days_now, now), :let_go])
  move = Bend.days(days_next, next)
  is_back = days_next == schedule.weekdays and next == asked

  offered = bend_text(move, before)
  expect as_read(offered, now) == (days_next, next)
  expect offered.contains("back") == is_back

  // The ledger is read against what was first asked for.
  after = before.bent([move])
  terms = after.terms_in_either_month(Household { has_partner: true })
  expect (terms.schedule.weekdays, terms.schedule.weeks) == (days_next, next)
  moves: List<Bend> = if is_back { [] } else { [move] }
  expect after.bends == [Bend.relief, :let_go] + moves
  expect as_read(bend_text(move, after), asked) == (days_next, next)
}
