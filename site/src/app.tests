import test_tabs { BrowserTab, css, open_tab }
import ./builder
import ./day_form { DayForm }
import ./drill { showing }
import ./helpers { drive, form_of, load, pause, question_of }
import ./rules { LongLimit, Rules, Split, invented }
import ./visits { answer, open_on, reopened, saved, show_answer_to, store, store_text, stored_text }

with test_tabs

test "the starting rules are on show, and each is labeled as invented" {
  tab = open_tab("/")
  expect tab.texts(css(".rule-card dt"))
    == ["Wheel time", "Work time", "Daily driving", "Shift length", "Break", "Split break"]
  expect tab.texts(css(".rule-card .figure"))
    == ["4h", "5h15", "8h30", "12h", "40 min", "15 + 25 min"]
  expect tab.texts(css(".rule-card .origin")) == List.filled(6, Text("invented"))
}

test "the first day reads the same on the strip and in the list" {
  tab = open_tab("/")
  expect tab.texts(css(".bar.driving")) == ["1h40", "1h20", "50m"]
  expect tab.texts(css(".bar.loading")) == ["30m", "20m"]
  expect tab.texts(css(".bar.pause")) == ["45m", "35m"]
  expect tab.texts(css(".bar.leg")) == ["2h10 leg"]
  expect tab.texts(css(".brief")) == [
    "Marta clocked in at 06:00. It's 12:00 now, and a leg of 2h10 to Harlow is waiting. If Marta sets off now and keeps driving, at what minute is the first limit reached? A break clears only wheel time and work time.",
  ]
  expect tab.texts(css(".hour")).join(" ") == "06 07 08 09 10 11 12 13 14 15 16"
  expect tab.texts(css(".now")) == ["Now 12:00"]
  tab.click("Read the day as a list")
  expect tab.texts(css(".log li")) == [
    "06:00–06:30 Loading 30 min", "06:30–08:10 Driving 1h40", "08:10–08:55 Pause 45 min",
    "08:55–10:15 Driving 1h20", "10:15–10:50 Pause 35 min", "10:50–11:40 Driving 50 min",
    "11:40–12:00 Loading 20 min",
  ]
}

test "a long day fits a phone, and no two of its labels collide" {
  tab = open_on(builder.deal(invented, :daily, 12, each(1, 2)) else panic("no day"))
  tab.resize(360, 740)
  expect not tab.overflows_horizontally(css("html"))
  question = saved(tab).question
  answer(tab, question.day.time(question.horizon()))
  expect not tab.overflows_horizontally(css("html"))
  labels = tab.bounding_boxes(css(".bar > span, .flag"))
  for i, label in labels { expect not labels[..i].any(other => other.overlaps(label)) }
}

test "saved text that can't be read gives the first day" {
  tab = open_tab("/")
  answer(tab, "13:50")
  text = stored_text(tab) else panic("nothing is saved")
  store_text(tab, each(Text("not JSON"), text.replace(`"wheel":240`, `"wheel":60`)))
  tab.reload()
  expect tab.is_visible("When must Marta stop?")
  expect tab.texts(css(".rule-card .figure"))[0] == "4h"
}

test "random use breaks nothing, before or after an answer" {
  set_time_limit(120s)
  tab = open_tab("/")
  if each(true, false) { answer(tab, "15:10") }
  tab.run_random_steps(80)
}

test "a mark from a tab that has fallen behind isn't taken for another day" {
  tab = open_tab("/")
  tab.type("Must stop at", "13:50")
  newer = showing(Drill(), question_of([drive(100), pause(40), drive(200), load(20)]))
  store(tab, newer, is_heard: false)
  tab.click("Check and show counters")
  expect saved(tab) == newer and tab.is_visible("When must Ana stop?")
}

fn buttons(tab: BrowserTab) -> List<Text> { tab.texts(css(".lead button")) }

test "a rest asks the day again as an entered one, which is scored and logged by itself" {
  tab = open_tab("/")
  expect buttons(tab) == []
  answer(tab, "13:50")
  expect buttons(tab) == ["Next day", "Rest 25 min first"]
  before = saved(tab)
  tab.click("Rest 25 min first")
  expect tab.is_focused(css("#headline"))
  if each(false, true) { tab.reload() }
  expect tab.texts(css(".eyebrow, .now, .score"))
    == ["1 of 1 right", "Day 2 · Entered", "Now 12:25"]
  expect tab.has_text(
    css(".brief"),
    "Marta clocked in at 06:00. It's 12:25 now, and a leg of 2h10 to Harlow is waiting.",
  )
  expect tab.count(css(".lane")) == 0 and tab.is_visible("Just show the answer")
  expect buttons(tab) == [] and saved(tab).log == before.log

  answer(tab, "16:25")
  expect tab.texts(css("#headline")) == ["Right. Marta must stop at 16:25."]
  expect tab.has_text(css(".brief"), "The leg to Harlow fits, with 1h50 to spare.")
  expect tab.texts(css(".score")) == ["2 of 2 right"] and saved(tab).progress == before.progress
  expect tab.texts(css(".logbook tbody td:first-child")) == ["Day 2 Entered", "Day 1"]
  expect reopened(tab) == DayForm {}
  tab.click("Open day 1")
  expect tab.texts(css(".past-day .now")) == ["Now 12:00"]
  expect tab.texts(css(".past-day .lead button")) == ["Close"]
}

test "a slip on a rested day counts, and the next day is built for it" {
  tab = open_tab("/")
  answer(tab, "13:50")
  tab.click("Rest 25 min first")
  answer(tab, "14:15")
  expect tab.texts(css(".diagnosis b")) == ["Missed a split break."]
  expect tab.texts(css(".shaky h3")) == ["Split breaks"]
  tab.click("Next day")
  expect saved(tab).reason == :after_slip(:split_breaks)
}

test "a rest can pass midnight, and stays out of the score, the logbook and the form" {
  tab = open_tab("/")
  show_answer_to(tab, form_of("20:30-23:45 driving"))
  expect tab.texts(css("#headline")) == ["Ines must stop at 00:30."]
  tab.click("Rest 40 min first")
  expect tab.texts(css(".now")) == ["Now 00:25"]
  tab.click("Just show the answer")
  expect tab.texts(css("#headline")) == ["Ines must stop at 04:25."]
  expect tab.texts(css(".score")) == ["A drill for dispatchers"]
  expect tab.count(css(".logbook .link")) == 0 and reopened(tab) == form_of("20:30-23:45 driving")
}

test "a rest lengthens the last pause to a break, under the rules in force" {
  two_pauses = "06:00-08:00 driving / 08:00-08:15 pause / 08:15-09:30 driving / 09:30-09:40 pause"
  (log, split, added, spans, last, stop) = each<(Str, Split?, Int, Int, Str, Str)>(
    (two_pauses, invented.split, 15, 4, "09:30–09:55 Pause 25 min", "13:55"),
    (two_pauses, none, 30, 4, "09:30–10:10 Pause 40 min", "14:10"),
    (
      "06:00-09:00 driving / 09:00-09:24 pause",
      invented.split,
      16,
      2,
      "09:00–09:40 Pause 40 min",
      "13:40",
    ),
  )
  tab = open_on(question_of([], rules: Rules { ..invented, split }))
  show_answer_to(tab, form_of(log))
  tab.click("Rest {added} min first")
  tab.click("Read the day as a list")
  expect tab.count(css(".log li")) == spans and tab.texts(css(".log li:last-child")) == [last]
  tab.click("Just show the answer")
  expect tab.texts(css("#headline")) == ["Ines must stop at {stop}."]
}

test "a leg can still be too long after a rest, and no second one is offered" {
  tab = open_tab("/")
  show_answer_to(tab, form_of("05:00-08:30 driving / 08:30-09:15 pause / 09:15-12:45 driving"))
  expect tab.texts(css("#headline")) == ["Ines must stop at 13:15."]
  tab.click("Rest 40 min first")
  tab.click("Just show the answer")
  expect tab.texts(css("#headline, .brief")) == [
    "Ines must stop at 14:55.",
    "The first limit reached is daily driving, with 1h30 left at 13:25. The leg to Corby is 1h12 too long.",
  ]
  expect tab.texts(css(".what-next > *")) == ["Next day"]
}

test "a rest is offered once the leg is a minute too long, and both buttons fit a phone" {
  tab = open_tab("/")
  tab.resize(360, 740)
  show_answer_to(tab, form_of("06:00-07:18 driving"))
  expect tab.texts(css(".what-next > *")) == ["Next day"]
  show_answer_to(tab, form_of("06:00-07:19 driving"))
  expect buttons(tab) == ["Next day", "Rest 40 min first"]
  expect not tab.overflows_horizontally(css("html"))
  [headline, next, rest] =
    tab.bounding_boxes(css("#headline, .lead button")) else panic("no button")
  expect headline.y >= 0.0 and not next.overlaps(rest)
  for button in [next, rest] {
    expect button.x >= 0.0 and button.x + button.width <= 360.0
    expect button.y >= headline.y + headline.height and button.y + button.height <= 740.0
  }

  tab.click("Rest 40 min first")
  tab.click("Just show the answer")
  expect tab.texts(css("#headline")) == ["Ines must stop at 11:59."]
}

test "where there's no room for a rest, a sentence says why" {
  (shift, log, why) = each<(LongLimit?, Str, Str)>(
    (invented.shift, "06:00-15:00 pause / 15:00-17:20 driving", "use up the shift"),
    (none, "06:00-18:00 pause / 18:00-20:21 driving", "take the history over 15h"),
  )
  tab = open_on(question_of([], rules: Rules { ..invented, shift }))
  show_answer_to(tab, form_of(log))
  expect buttons(tab) == ["Next day"]
  expect tab.texts(css(".what-next p")) == ["Resting 40 min first would {why}."]
}

test "a tab that has fallen behind doesn't rest another day, or the same one twice" {
  tab = open_tab("/")
  answer(tab, "13:50")
  var newer = saved(tab)
  if each(true, false) { newer.rest_first() } else { newer.enter(form_of("06:00-09:00 driving")) }
  newer.show_answer()
  store(tab, newer, is_heard: false)
  tab.click("Rest 25 min first")
  expect saved(tab) == newer
}
