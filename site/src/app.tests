import test_tabs { css, open_tab }

with test_tabs

test "the first screen gives the route, and leads to the first question" {
  tab = open_tab("/")
  expect tab.texts(css(".route small")) == ["ferry, 1 h 05", "bus, 35 min", "coach, 2 h 30"]
  tab.click("Begin the interview")
  expect tab.texts(css("h1")) == ["Who would come with you?"]
}

test "an unknown address leads back to the start" {
  tab = open_tab("/st-kilda")
  tab.click("Go back to the start")
  expect tab.is_visible("Begin the interview")
}

test "README.md's short interview goes just as it says" {
  tab = open_tab("/")
  tab.click("Begin the interview")
  tab.click("A partner")
  tab.click("Next: your partner's work")

  tab.click(css("strong", text: "Office days"))
  tab.click("Save")
  expect tab.texts(css(".score")) == ["8 of 8 kept", "0 of 8 kept"]
  expect tab.texts(css(".reason"))[0]
    .starts_with("There's no way there in time on the day, and no way home by night")

  tab.click("Next: regular visits")
  tab.click(css("strong", text: "Training day"))
  tab.click("Save")
  expect tab.texts(css(".score")) == ["0 of 1 kept", "0 of 1 kept"]
  expect tab.texts(css(".reason")).all(reason => reason.contains("Thursday's surgery"))

  tab.click("Next: what could bend")
  for (title, offer) in [
    ("Office days", "Stay over for up to 3 extra nights a trip"),
    ("Training day", "Book a relief doctor, and stay over for up to 1 extra night a trip"),
  ] {
    expect tab.texts(css(".dilemma h2")) == [title]
    tab.click(css("strong", text: offer))
    tab.click("Agree to this")
  }

  // In February the partner is away for three nights a week, and the doctor for a fourth in one.
  tab.click("Next: the verdict")
  expect tab.texts(css("h1")) == ["Yes, if you bend as you've said."]
  expect tab.texts(css("#summer dt"))
    == ["Nights with someone away", "Relief shifts needed", "Dates that can't be kept"]
  expect tab.texts(css("#summer dd")) == ["0", "2", "0"]
  expect tab.texts(css("#winter dd")) == ["13", "2", "0"]
}
