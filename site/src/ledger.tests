// The ledger, which has a line for each commitment that's tried.
import test_tabs { css }
import ./helpers { open_answers, open_with }
import ./rules/answers { Answers }
import ./rules/commitment { Commitment }
import ./rules/fixtures { busy_household, choir, errand }
import ./rules/household { Household }
import ./rules/samples

with test_tabs

test "the ledger has a line for each commitment" {
  tab = open_with("/verdict", busy_household)
  expect tab.texts(css("#ledger td")).chunks(4).map(cells => cells.join(" | ")) == [
    "Office days | Stay over for up to 3 extra nights a trip | 8 of 8 kept | 8 of 8 kept, 12 nights away",
    "High school | Stay over for up to 7 extra nights a trip | 20 of 20 kept | 20 of 20 kept, 22 nights away",
    "Weekend with parents | Book a relief doctor, and stay over for up to 2 extra nights a trip | 1 of 1 kept, 1 night away | 1 of 1 kept, 3 nights away, 1 relief shift",
    "Training day | Miss it when it can't be kept | 0 of 1 kept | 0 of 1 kept",
  ]
}

test "the ledger has every commitment that's tried, in order, however many there are" {
  set_time_limit(120s)
  household = Household { has_partner: true }
  var answers = Answers { household }
  count = each(1, 25, 26, 51, 130)

  // Each is followed by one that's set aside.
  titles = List.filled_by(count, i => "Errand {i}")
  for title in titles {
    answers.add(Commitment { ..samples.clinic, title })
    answers.add(samples.football)
  }

  tab = open_answers("/verdict", answers)
  for (width, is_printing) in [(1280, false), (320, false), (1280, true)] {
    tab.resize(width, 800)
    tab.set_printing(is_printing)
    expect tab.texts(css("#ledger td:first-child")) == titles

    // Nor is the last line hidden in a box that scrolls.
    (last, panel) = (
      tab.bounding_boxes(css("#ledger tbody tr")).last() else never,
      tab.bounding_box(css("#ledger")),
    )
    expect last.y + last.height <= panel.y + panel.height
  }
}

test "the ledger shows a swap that comes after 25 other commitments" {
  errands = List.filled(25, Commitment { ..errand, party: [:partner] })
  tab = open_with("/verdict", errands + [choir.bent([:swap([:first, :third])])])
  for is_printing in [false, true] {
    tab.set_printing(is_printing)
    lines = tab.texts(css("#ledger td")).chunks(4).map(cells => cells[..2].join(": "))
    expect lines.size == 26
    expect lines[25] == "Choir: Swap the first and third weekends with the other doctor"
  }
}
