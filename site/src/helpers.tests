// Opens the page with some answers already given.
import json
import test_tabs { BrowserTab, open_tab }
import ./rules/answers { Answers }
import ./rules/commitment { Commitment }
import ./rules/household { Household }

pub const everyone = Household { has_partner: true, has_teenager: true, has_children: true }

pub fn open_with(
  address: Str,
  commitments: [Commitment],
  household: Household = everyone,
) -> BrowserTab {
  var answers = Answers { household }
  for commitment in commitments { answers.add(commitment) }
  tab = open_tab("/")
  tab.store(:local, "answers", json.encode(answers))
  tab.visit(address)
  tab
}
