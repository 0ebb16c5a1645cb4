import test_tabs { BrowserTab, css }
import ./helpers { open_answers, open_with }
import ./rules/answers { Answers }
import ./rules/fixtures { everyone, visit }
import ./rules/generated { crowded, huddled }
import ./rules/outlook { Outlook }
import ./rules/samples

with test_tabs

// Where something is drawn, in minutes from the start of its week.
fn minutes(tab: BrowserTab, selector: Literal, property: Str) -> Int? {
  style = try tab.attribute(css(selector), "style")
  (_, rest) = style.cut_text("{property}:")
  percent = try (try rest).cut('%').0.trim().to_float()
  (percent * 100.8).round().to_int()
}

test "a trip is drawn in its travellers' lanes, and carries on into the next week" {
  tab = open_with("/verdict", [samples.parents.bent([:relief, :extra_nights(2)])])
  expect tab.count(css("#winter button.trip")) == 6
  expect tab.count(css("#winter [data-person=teenager] button")) == 0

  // It runs from Friday at 15:20 to Monday at 10:55, when relief has the surgery from 08:30.
  expect minutes(tab, "#winter [data-week='1'] [data-person=doctor] .trip", "left")
    == 4 * 1440 + 920
  expect minutes(tab, "#winter [data-week='2'] [data-person=doctor] .trip", "left") == 0
  expect minutes(tab, "#winter [data-week='2'] [data-person=doctor] .trip", "width") == 655
  expect minutes(tab, "#winter [data-week='2'] .relief", "left") == 510
  expect tab.count(css("#winter [data-week='1'] [data-person=partner] .bead")) == 3
  expect minutes(tab, "#winter [data-person=partner] .bead[data-cause=planned]", "left") == 6 * 1440
}

test "gales and nights on call are drawn where they fall" {
  tab = open_with("/verdict", [])
  expect tab.count(css("#summer .block.gale")) == 0 and tab.count(css("#winter .block.gale")) == 6
  expect minutes(tab, "#winter [data-week='0'] .gale", "left") == 3 * 1440 + 720
  expect tab.count(css("#winter [data-week='0'] .duty")) == 5
  expect tab.count(css("#winter [data-week='3'] .duty")) == 3
}

test "the week before is shown only when a trip begins in it" {
  tab = open_with("/verdict", [samples.high_school.bent([:extra_nights(7)])])
  expect tab.count(css("#summer .week")) == 4 and tab.count(css("#summer button.trip")) == 20
  expect tab.texts(css("#winter .outside .days span")) == ["25", "26", "27", "28", "29", "30", "31"]
  expect tab.count(css("#winter .lane .bead")) == 22
}

test "a trip or a miss opens its own date" {
  tab = open_with("/verdict", [samples.harbour_shifts])
  expect tab.count(css("#winter .miss")) == 9
  tab.click("Your partner: Shifts at the port, Fri 19 February, can't be kept")
  expect tab.texts(css("dialog .eyebrow")) == ["Fri 19 February"]
  tab.click("Close")
  tab.click("Your partner: Shifts at the port, Wed 17 June")
  expect tab.texts(css("dialog .eyebrow")) == ["Wed 17 June"]
}

test "a kept trip and the misses at the same hours can each be pressed" {
  set_time_limit(120s)
  titles: List<Text> = ["Dentist", "Meeting", "Second meeting"]
  for count in [2, 3] {
    tab = open_with(
      "/verdict",
      titles[..count].map(it => visit(it, :town, [:tuesday], "10:30", "13:00")),
    )
    for width in [320, 390, 1280] {
      tab.resize(width, 800)
      for i, title in titles[..count] {
        fate = if i == 0 { "" } else { ", can't be kept" }
        tab.click("Your partner: {title}, Tue 2 February{fate}")
        expect tab.texts(css("dialog h2")) == [title]
        tab.click("Close")
      }
    }
  }
}

test "in any household's calendar, each trip, miss and online date has room of its own" {
  set_time_limit(120s)
  empty = Answers { household: everyone }
  seed = u64(each(0..3))
  for answers in [crowded(empty, 8, seed), huddled(empty, 10, seed)] {
    tab = open_answers("/verdict", answers)
    months = Outlook(answers).months
    expect tab.count(css(".calendar .miss"))
      == months.sum(month => (month.diary.online + month.diary.lost).sum(it => it.date.party.size))
    expect tab.count(css(".calendar button.trip:not(.from-last-week)"))
      == months.sum(month => month.diary.tours.size)

    // The calendars are narrowest on a phone, and just as they come side by side.
    for width in [320, 390, 959, 960, 1280] {
      tab.resize(width, 800)
      boxes = tab.bounding_boxes(css(".calendar button"))
      for i, box in boxes {
        expect box.width >= 2.0 and box.height >= 12.0
        expect 0.0 <= box.x and box.x + box.width <= F64(width)
        expect not boxes[..i].any(other => other.overlaps(box))
      }
    }

    tab.close()
  }
}
