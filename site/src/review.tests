import test_tabs { css, open_tab }
import ./day { Day }
import ./helpers { drive, form_of, load, pause, pauses_that_matter, question_of }
import ./visits { answer, answer_rightly, enter, open_on, saved }

with test_tabs

test "a right answer is confirmed, and no slip is named" {
  tab = open_tab("/")
  expect tab.count(css(".credit, .pin.stop")) == 0
  answer(tab, "13:50")
  expect tab.texts(css("#headline.right")) == ["Right. Marta must stop at 13:50."]
  expect tab.texts(css(".brief")) == [
    "The first limit reached is wheel time, with 1h50 left at 12:00. The leg to Harlow is 20 min too long.",
  ]
  expect tab.texts(css(".credit")) == ["Break", "Part 1"]
  expect tab.count(css(".diagnosis, .misread")) == 0 and tab.is_focused(css("#headline"))
}

test "crediting the short pause is named, and the next day is built for it" {
  tab = open_tab("/")
  answer(tab, "15:10")
  expect tab.texts(css("#headline.wrong")) == ["Marta must stop at 13:50, 1h20 before your mark."]
  expect tab.texts(css(".flag")) == ["Now 12:00", "You 15:10", "Stop 13:50"]
  expect tab.texts(css(".diagnosis p")) == [
    "Credited a short pause. Your minute follows if the 35 min pause at 10:15 cleared the counters. It's 5 min short of a break, and only starts a split.",
  ]
  expect tab.count(css(".misread.pause")) == 1

  tab.click("Next day")
  expect tab.texts(css(".lead .eyebrow")) == ["Day 2"]
  answer_rightly(tab)
  expect tab.texts(css(".lead .eyebrow"))
    == ["Day 2 · Built to check short pauses, after your last answer"]
}

test "each other kind of mark gets its own finding" {
  (time, finding) = each(
    ("11:20", "Missed a split break."),
    ("13:50", "Took loading for a break."),
    ("13:00", "No known slip fits."),
  )
  tab = open_on(question_of([drive(60), pause(15), drive(80), pause(25), drive(10), load(40)]))
  answer(tab, time)
  expect tab.texts(css(".diagnosis b")) == [finding]
}

test "watching one limit is named, and so is a mark that two slips explain" {
  tab = open_on(question_of([drive(200), pause(40), drive(180), pause(10)]))
  (time, findings) = each<(Str, List<Text>)>(
    ("15:25", ["Watched only work time."]),
    (
      "15:20",
      ["More than one slip fits.", "Credited a short pause.", "Watched only daily driving."],
    ),
  )
  answer(tab, time)
  expect tab.texts(css(".diagnosis b")) == findings
}

test "a day that runs past midnight is marked by the clock" {
  late = question_of([drive(100), load(20)])
  tab = open_on(Question { ..late, day: Day { ..late.day, clock_in: 21 * 60 } })
  answer(tab, "1:20")
  expect tab.texts(css("#headline")) == ["Right. Ana must stop at 01:20."]
}

test "a reload gives no second try, and nor does a second tab" {
  tab = open_tab("/")
  other = open_tab("/")
  other.type("Must stop at", "13:50")
  answer(tab, "13:00")
  tab.reload()
  expect tab.texts(css("#headline")) == ["Marta must stop at 13:50, 50 min after your mark."]
  expect other.texts(css("#headline")) == tab.texts(css("#headline"))
  expect (saved(tab).answered, saved(tab).right) == (1, 0)
}

test "the list says what each pause counted as, once the day is answered" {
  tab = open_tab("/")
  answer(tab, "13:50")
  tab.click("Read the day as a list")
  expect tab.texts(css(".day-list .pause")) == [
    "08:10–08:55 Pause 45 min, a full break",
    "10:15–10:50 Pause 35 min, only starts a split break",
  ]
}

test "each kind of pause has its caption, and only breaks are drawn as clearing the counters" {
  tab = open_on(question_of([
    pause(10), load(50), pause(25), drive(9), pause(25), drive(9), pause(40),
  ]))
  answer(tab, "12:48")
  expect tab.texts(css(".credit")) == ["Short", "Part 1", "Part 2", "Break"]
  expect tab.texts(css(".credit.cleared")) == ["Part 2", "Break"]
  tab.click("Read the day as a list")
  expect tab.texts(css(".day-list .pause")) == [
    "06:00–06:10 Pause 10 min, too short to count",
    "07:00–07:25 Pause 25 min, only starts a split break",
    "07:34–07:59 Pause 25 min, completes a split break",
    "08:08–08:48 Pause 40 min, a full break",
  ]
}

test "watching only a limit that runs out after the strip ends is named too" {
  (time, finding) =
    each(("16:40", "Watched only daily driving."), ("18:00", "Watched only shift length."))
  tab = open_tab("/")
  answer(tab, time)
  expect tab.texts(css(".diagnosis b")) == [finding]
  expect tab.texts(css(".shaky h3")) == ["Wheel time"]
}

test "if crediting either of two pauses gives her minute, the first is explained, and the longer drilled" {
  log = "06:00-07:30 driving / 07:30-07:40 pause / 07:40-07:45 loading / 07:45-08:20 pause / 08:20-08:40 driving"
  tab = open_tab("/")
  enter(tab, form_of(log))
  answer(tab, "12:20")
  expect tab.texts(css("#headline")) == ["Ines must stop at 10:50, 1h30 before your mark."]
  expect tab.texts(css(".diagnosis p")) == [
    "Credited a short pause. Your minute follows if the 10 min pause at 07:30 cleared the counters. It's 30 min short of a break, and too short even to start a split.",
  ]
  tab.click("Next day")
  expect pauses_that_matter(saved(tab).question).any(minutes => 35 <= minutes <= 39)
}

test "taking loading for a break is explained" {
  tab = open_tab("/")
  enter(tab, form_of("06:00-07:40 driving / 07:40-08:25 loading"))
  answer(tab, "12:25")
  expect tab.texts(css("#headline, .diagnosis p")) == [
    "Ines must stop at 10:45, 1h40 before your mark.",
    "Took loading for a break. Your minute follows if the 45 min loading at 07:40 cleared the counters. Loading is work, however long it takes.",
  ]
}

test "leaving pauses out of the shift is explained, and counts against shift length" {
  log = "06:00-11:00 loading / 11:00-11:45 pause / 11:45-15:05 loading / 15:05-15:55 pause"
  tab = open_tab("/")
  enter(tab, form_of(log))
  answer(tab, "19:35")
  expect tab.texts(css("#headline, .diagnosis p")) == [
    "Ines must stop at 18:00, 1h35 before your mark.",
    "Left pauses out of the shift. Your minute follows if the shift stands still during pauses. It runs from clock-in at 06:00, and never stops.",
  ]
  expect tab.texts(css(".shaky h3, .shaky .badge")) == ["Shift length", "Shaky"]
}

test "three limits that are reached together are all named" {
  log = "06:00-09:00 driving / 09:00-09:40 pause / 09:40-11:10 driving / 11:10-11:50 pause / 11:50-13:05 loading"
  tab = open_tab("/")
  enter(tab, form_of(log))
  answer(tab, "17:05")
  expect tab.texts(css("#headline, .brief")) == [
    "Right. Ines must stop at 17:05.",
    "Several limits are reached together: wheel time and work time and daily driving, each with 4h left. The leg to Corby fits, with 1h18 to spare.",
  ]
}
