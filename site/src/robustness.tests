import test_tabs { css, open_tab }
import ./helpers { open_with }
import ./rules/commitment { Commitment }
import ./rules/example { example }
import ./rules/fixtures { short_training }
import ./rules/samples

with test_tabs

test "no screen is wider than a phone, even with a long name" {
  set_time_limit(120s)
  long = Commitment { ..samples.head_office, title: "W".repeat(60) }
  tab = open_with("/", [long] + example().commitments)
  tab.resize(360, 740)
  for address in [
    "/", "/household", "/work", "/school", "/visits", "/bend", "/verdict", "/timetables",
  ] {
    tab.visit(address)
    expect tab.count(css("h1")) == 1 and not tab.overflows_horizontally(css("html"))
  }
}

test "two tabs that answer the same question agree to it once" {
  tab = open_with("/bend", [short_training])
  other = open_tab("/bend")
  tab.click(css("strong", text: "Book a relief doctor"))
  other.click(css("strong", text: "Book a relief doctor"))
  other.click("Agree to this")
  expect tab.count(css(".dilemma")) == 0 and tab.count(css(".agreed")) == 1
}

test "wandering at random breaks nothing" {
  set_time_limit(120s)
  for address in ["/visits", "/bend"] {
    open_with(address, [samples.office, samples.parents, samples.high_school]).run_random_steps(40)
  }
}
