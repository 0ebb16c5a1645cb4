// Opens the page with some answers already given.
import json
import test_tabs { BrowserTab, open_tab }
import ./rules/answers { Answers }
import ./rules/clock { Weekday, time }
import ./rules/commitment { Commitment }
import ./rules/household { Household, Person }
import ./rules/route { Destination }
import ./rules/samples
import ./rules/schedule { Schedule, Weeks }

pub const everyone = Household { has_partner: true, has_teenager: true, has_children: true }

// It ends in time for February's last bus, so relief is all that it needs.
pub const short_training = Commitment {
  ..samples.training,
  schedule: Schedule { ..samples.training.schedule, until: time("13:55") },
}

// They end in time for February's last boat, so only gales get in their way.
pub const short_shifts = Commitment {
  ..samples.harbour_shifts,
  schedule: Schedule { ..samples.harbour_shifts.schedule, until: time("14:50") },
}

pub fn visit(
  title: Str,
  place: Destination,
  weekday: Weekday,
  from: Str,
  until: Str,
  party: [Person] = [:partner],
  weeks: Weeks = :only_first,
) -> Commitment {
  schedule = Schedule { weekdays: [weekday], weeks, from: time(from), until: time(until) }
  Commitment { ..samples.clinic, title, party, place, schedule }
}

pub fn open_with(
  address: Str,
  commitments: [Commitment],
  household: Household = everyone,
) -> BrowserTab {
  var answers = Answers { household }
  for commitment in commitments { answers.add(commitment) }
  open_answers(address, answers)
}

pub fn open_answers(address: Str, answers: Answers) -> BrowserTab {
  tab = open_tab("/")
  tab.store(:local, "answers", json.encode(answers))
  tab.visit(address)
  tab
}
