import test_tabs { css, open_tab }
import ./builder
import ./drill { showing }
import ./helpers { drive, form_of, load, pause, question_of }
import ./rules { invented }
import ./visits { answer, open_on, saved, show_answer_to, store, store_text, stored_text }

with test_tabs

test "the starting rules are on show, and each is labeled as invented" {
  tab = open_tab("/")
  expect tab.texts(css(".rule-card dt"))
    == ["Wheel time", "Work time", "Daily driving", "Shift length", "Break", "Split break"]
  expect tab.texts(css(".rule-card .figure"))
    == ["4h", "5h15", "8h30", "12h", "40 min", "15 + 25 min"]
  expect tab.texts(css(".rule-card .origin")) == List.filled(6, Text("invented"))
}

test "the first day reads the same on the strip and in the list" {
  tab = open_tab("/")
  expect tab.texts(css(".bar.driving")) == ["1h40", "1h20", "50m"]
  expect tab.texts(css(".bar.loading")) == ["30m", "20m"]
  expect tab.texts(css(".bar.pause")) == ["45m", "35m"]
  expect tab.texts(css(".bar.leg")) == ["2h10 leg"]
  expect tab.texts(css(".brief")) == [
    "Marta clocked in at 06:00. It's 12:00 now, and a leg of 2h10 to Harlow is waiting. If Marta sets off now and keeps driving, at what minute is the first limit reached? A break clears only wheel time and work time.",
  ]
  expect tab.texts(css(".hour")).join(" ") == "06 07 08 09 10 11 12 13 14 15 16"
  expect tab.texts(css(".now")) == ["Now 12:00"]
  tab.click("Read the day as a list")
  expect tab.texts(css(".day-list li")) == [
    "06:00–06:30 Loading 30 min", "06:30–08:10 Driving 1h40", "08:10–08:55 Pause 45 min",
    "08:55–10:15 Driving 1h20", "10:15–10:50 Pause 35 min", "10:50–11:40 Driving 50 min",
    "11:40–12:00 Loading 20 min",
  ]
}

test "a long day fits a phone, and no two of its labels collide" {
  tab = open_on(builder.deal(invented, :any_slip(:daily), 12, each(1, 2)) else panic("no day"))
  tab.resize(360, 740)
  expect not tab.overflows_horizontally(css("html"))
  question = saved(tab).question
  answer(tab, question.day.time(question.horizon()))
  expect not tab.overflows_horizontally(css("html"))
  labels = tab.bounding_boxes(css(".bar > span, .flag"))
  for i, label in labels { expect not labels[..i].any(other => other.overlaps(label)) }
}

test "saved text that can't be read gives the first day" {
  tab = open_tab("/")
  answer(tab, "13:50")
  text = stored_text(tab) else panic("nothing is saved")
  store_text(tab, each(Text("not JSON"), text.replace(`"wheel":240`, `"wheel":60`)))
  tab.reload()
  expect tab.is_visible("When must Marta stop?")
  expect tab.texts(css(".rule-card .figure"))[0] == "4h"
}

test "random use breaks nothing, before or after an answer" {
  set_time_limit(120s)
  tab = open_tab("/")
  if each(true, false) { answer(tab, "15:10") }
  tab.run_random_steps(80)
}

test "a mark from a tab that has fallen behind isn't taken for another day" {
  tab = open_tab("/")
  tab.type("Must stop at", "13:50")
  newer = showing(Drill(), question_of([drive(100), pause(40), drive(200), load(20)]))
  store(tab, newer, is_heard: false)
  tab.click("Check and show counters")
  expect saved(tab) == newer and tab.is_visible("When must Ana stop?")
}

test "the example in README.md runs as it's shown" {
  tab = open_tab("/")
  answer(tab, "15:10")
  expect tab.texts(css("#headline, .brief, .diagnosis p")) == [
    "Marta must stop at 13:50, 1h20 before your mark.",
    "The first limit reached is wheel time, with 1h50 left at 12:00. You'd have sent Marta out, to be stranded 20 min short of Harlow.",
    "Credited a short pause. Your minute follows if the 35 min pause at 10:15 cleared the counters. It's 5 min short of a break, and only starts a split.",
  ]
  show_answer_to(tab, form_of("06:00-07:40 driving / 07:40-08:25 loading"))
  expect tab.texts(css("#headline, .brief")) == [
    "Ines must stop at 10:45.",
    "The first limit reached is wheel time, with 2h20 left at 08:25. The leg to Corby is 22 min too long.",
  ]
}
