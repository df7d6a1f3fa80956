// Resting first, on the page. rest.tests has the rests' lengths.
import test_tabs { BrowserTab, css, open_tab }
import ./day_form { DayForm }
import ./helpers { form_of, question_of }
import ./rules { LongLimit, Rules, Split, invented }
import ./visits { answer, open_on, reopened, saved, show_answer_to, store }

with test_tabs

fn buttons(tab: BrowserTab) -> List<Text> { tab.texts(css(".lead button")) }

test "a rest asks the day again as an entered one, which is scored and logged by itself" {
  tab = open_tab("/")
  expect buttons(tab) == []
  answer(tab, "13:50")
  expect buttons(tab) == ["Next day", "Rest 25 min first"]
  before = saved(tab)
  tab.click("Rest 25 min first")
  expect tab.is_focused(css("#headline"))
  if each(false, true) { tab.reload() }
  expect tab.texts(css(".eyebrow, .now, .score"))
    == ["1 of 1 right", "Day 2 · Entered", "Now 12:25"]
  expect tab.has_text(
    css(".brief"),
    "Marta clocked in at 06:00. It's 12:25 now, and a leg of 2h10 to Harlow is waiting.",
  )
  expect tab.count(css(".lane")) == 0 and tab.is_visible("Just show the answer")
  expect buttons(tab) == [] and saved(tab).logbook == before.logbook

  answer(tab, "16:25")
  expect tab.texts(css("#headline")) == ["Right. Marta must stop at 16:25."]
  expect tab.has_text(css(".brief"), "The leg to Harlow fits, with 1h50 to spare.")
  expect tab.texts(css(".score")) == ["2 of 2 right"] and saved(tab).progress == before.progress
  expect tab.texts(css(".logbook tbody td:first-child")) == ["Day 2 Entered", "Day 1"]
  expect reopened(tab) == DayForm {}
  tab.click("Open day 1")
  expect tab.texts(css(".past-day .now")) == ["Now 12:00"]
  expect tab.texts(css(".past-day .lead button")) == ["Close"]
}

test "a slip on a rested day counts, and the next day is built for it" {
  tab = open_tab("/")
  answer(tab, "13:50")
  tab.click("Rest 25 min first")
  answer(tab, "14:15")
  expect tab.texts(css(".diagnosis b")) == ["Missed a split break."]
  expect tab.texts(css(".shaky h3")) == ["Split breaks"]
  tab.click("Next day")
  expect saved(tab).reason == :after_slip(:split_breaks)
}

test "a rest can pass midnight, and stays out of the score, the logbook and the form" {
  tab = open_tab("/")
  show_answer_to(tab, form_of("20:30-23:45 driving"))
  expect tab.texts(css("#headline")) == ["Ines must stop at 00:30."]
  tab.click("Rest 40 min first")
  expect tab.texts(css(".now")) == ["Now 00:25"]
  tab.click("Just show the answer")
  expect tab.texts(css("#headline")) == ["Ines must stop at 04:25."]
  expect tab.texts(css(".score")) == ["A drill for dispatchers"]
  expect tab.count(css(".logbook .link")) == 0 and reopened(tab) == form_of("20:30-23:45 driving")
}

test "a rest lengthens the last pause to a break, under the rules in force" {
  two_pauses = "06:00-08:00 driving / 08:00-08:15 pause / 08:15-09:30 driving / 09:30-09:40 pause"
  (log, split, added, spans, last, stop) = each<(Str, Split?, Int, Int, Str, Str)>(
    (two_pauses, invented.split, 15, 4, "09:30–09:55 Pause 25 min", "13:55"),
    (two_pauses, none, 30, 4, "09:30–10:10 Pause 40 min", "14:10"),
    (
      "06:00-09:00 driving / 09:00-09:24 pause",
      invented.split,
      16,
      2,
      "09:00–09:40 Pause 40 min",
      "13:40",
    ),
  )
  tab = open_on(question_of([], rules: Rules { ..invented, split }))
  show_answer_to(tab, form_of(log))
  tab.click("Rest {added} min first")
  tab.click("Read the day as a list")
  expect tab.count(css(".day-list li")) == spans
    and tab.texts(css(".day-list li:last-child")) == [last]
  tab.click("Just show the answer")
  expect tab.texts(css("#headline")) == ["Ines must stop at {stop}."]
}

test "a leg can still be too long after a rest, and no second one is offered" {
  tab = open_tab("/")
  show_answer_to(tab, form_of("05:00-08:30 driving / 08:30-09:15 pause / 09:15-12:45 driving"))
  expect tab.texts(css("#headline")) == ["Ines must stop at 13:15."]
  tab.click("Rest 40 min first")
  tab.click("Just show the answer")
  expect tab.texts(css("#headline, .brief")) == [
    "Ines must stop at 14:55.",
    "The first limit reached is daily driving, with 1h30 left at 13:25. The leg to Corby is 1h12 too long.",
  ]
  expect tab.texts(css(".what-next > *")) == ["Next day"]
}

test "a rest is offered once the leg is a minute too long, and both buttons fit a phone" {
  tab = open_tab("/")
  tab.resize(360, 740)
  show_answer_to(tab, form_of("06:00-07:18 driving"))
  expect tab.texts(css(".what-next > *")) == ["Next day"]
  show_answer_to(tab, form_of("06:00-07:19 driving"))
  expect buttons(tab) == ["Next day", "Rest 40 min first"]
  expect not tab.overflows_horizontally(css("html"))
  [headline, next, rest] =
    tab.bounding_boxes(css("#headline, .lead button")) else panic("no button")
  expect headline.y >= 0.0 and not next.overlaps(rest)
  for button in [next, rest] {
    expect button.x >= 0.0 and button.x + button.width <= 360.0
    expect button.y >= headline.y + headline.height and button.y + button.height <= 740.0
  }

  tab.click("Rest 40 min first")
  tab.click("Just show the answer")
  expect tab.texts(css("#headline")) == ["Ines must stop at 11:59."]
}

test "where there's no room for a rest, a sentence says why" {
  (shift, log, why) = each<(LongLimit?, Str, Str)>(
    (invented.shift, "06:00-15:00 pause / 15:00-17:20 driving", "use up the shift"),
    (none, "06:00-18:00 pause / 18:00-20:21 driving", "take the history over 15h"),
  )
  tab = open_on(question_of([], rules: Rules { ..invented, shift }))
  show_answer_to(tab, form_of(log))
  expect buttons(tab) == ["Next day"]
  expect tab.texts(css(".what-next p")) == ["Resting 40 min first would {why}."]
}

test "a tab that has fallen behind doesn't rest another day, or the same one twice" {
  tab = open_tab("/")
  answer(tab, "13:50")
  var newer = saved(tab)
  if each(true, false) { newer.rest_first() } else { newer.enter(form_of("06:00-09:00 driving")) }
  newer.show_answer()
  store(tab, newer, is_heard: false)
  tab.click("Rest 25 min first")
  expect saved(tab) == newer
}
