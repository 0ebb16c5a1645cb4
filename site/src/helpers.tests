// Opens the page with some answers already given, and reads back what several tests look at.
import json
import test_tabs { BrowserTab, css, open_tab }
import ./rules/answers { Answers }
import ./rules/commitment { Commitment }
import ./rules/fixtures { answers_with, everyone }
import ./rules/household { Household }

pub fn open_with(
  address: Str,
  commitments: [Commitment],
  household: Household = everyone,
) -> BrowserTab {
  open_answers(address, answers_with(commitments, household))
}

pub fn open_answers(address: Str, answers: Answers) -> BrowserTab {
  tab = open_tab("/")
  tab.store(:local, "answers", json.encode(answers))
  tab.visit(address)
  tab
}

// June's and February's cells in each line of the ledger.
pub fn costs(tab: BrowserTab) -> List<Text> {
  tab.texts(css("#ledger td")).chunks(4).map(cells => cells[2..].join(" / "))
}
