import test_tabs { css, open_tab }
import ./drill { Drill, seen_under }
import ./helpers { form_of, night_log, save_text, split_log }
import ./rules { Rules, invented }
import ./visits {
  answer, enter, in_fields, reopened, saved, show_answer_to, store, store_text, stored_text,
}

with test_tabs

test "an entered day is asked, scored and logged, and a right answer counts for no skill" {
  tab = open_tab("/")
  enter(tab, form_of(split_log))
  expect tab.count(css("dialog")) == 0 and tab.is_focused(css("#headline"))
  tab.reload()
  expect tab.texts(css(".eyebrow")) == ["Day 1 · Entered"] and tab.count(css(".lane")) == 0
  expect tab.has_text(
    css(".brief"),
    "Ines clocked in at 05:47. It's 12:04 now, and a leg of 2h42 to Corby is waiting.",
  )

  answer(tab, "14:46")
  expect tab.texts(css(".eyebrow, #headline, .brief")) == [
    "Day 1 · Entered",
    "Right. Ines must stop at 14:46.",
    "The first limit reached is wheel time, with 2h42 left at 12:04. The leg to Corby fits, to the minute.",
  ]
  expect tab.texts(css(".score")) == ["1 of 1 right"]
  expect tab.texts(css(".logbook tbody td"))
    == ["Day 1 Entered", "Ines", "14:46", "14:46", "Wheel time", "Right"]

  for _ in 0..2 {
    enter(tab, form_of(split_log))
    answer(tab, "14:46")
  }

  expect tab.texts(css(".score")) == ["3 of 3 right"]
  expect tab.texts(css(".skills .badge")) == List.filled(7, Text("Not seen yet"))
  tab.click("Open day 2")
  expect tab.texts(css(".past-day .eyebrow")) == ["Day 2 · Entered"]
}

test "a slip on an entered day steers the next, and the form still holds the day" {
  tab = open_tab("/")
  enter(tab, form_of(split_log))
  answer(tab, "12:04")
  expect tab.texts(css(".diagnosis b")) == ["Missed a split break."]
  expect tab.texts(css(".shaky h3")) == ["Split breaks"]
  tab.click("Next day")
  expect saved(tab).reason == :after_slip(:split_breaks) and tab.texts(css(".eyebrow")) == ["Day 2"]
  expect reopened(tab) == form_of(split_log)
  tab.reload()
  expect reopened(tab) == form_of(split_log)

  tab.click("Enter a day")
  tab.click("Use this day")
  answer(tab, "14:46")
  expect tab.attribute(css(".skill-split_breaks .results"), "aria-label") == "Oldest first: slip"
  expect tab.count(css(".skills .passed")) == 0
}

test "just showing the answer scores nothing, and lasts until the next day" {
  tab = open_tab("/")
  expect not tab.is_visible("Just show the answer")
  enter(tab, form_of(night_log))
  tab.type("Must stop at", "05:00")
  tab.click("Just show the answer")
  expect tab.is_focused(css("#headline"))
  if each(false, true) { tab.reload() }
  expect tab.texts(css(".eyebrow, #headline, .brief")) == [
    "Entered · Not scored",
    "Ines must stop at 04:50.",
    "The first limit reached is wheel time, with 2h45 left at 02:05. The leg to Corby fits, with 3 min to spare.",
  ]
  expect tab.texts(css(".bar:not(.leg), .credit")) == ["2h40", "40m", "1h15", "Break"]
  expect tab.texts(css(".lane .left"))
    == ["2h45 left → 04:50", "4h left → 06:05", "4h35 left → 06:40", "7h25 left → 09:30"]
  expect tab.count(css(".yours, .marker, #mark, .logbook .link")) == 0
  expect tab.texts(css(".score")) == ["A drill for dispatchers"]
  expect tab.texts(css(".skills .badge")) == List.filled(7, Text("Not seen yet"))
  tab.click("Next day")
  expect tab.is_visible("Must stop at") and not tab.is_visible("Just show the answer")
  expect tab.is_focused(css("#headline"))
}

test "a tab that has fallen behind can't mark a shown answer, or give away another day's" {
  tab = open_tab("/")
  enter(tab, form_of(split_log))
  var newer = saved(tab)
  is_marking = each(true, false)
  if is_marking { newer.show_answer() } else { newer.enter(form_of(night_log)) }
  store(tab, newer, is_heard: false)
  if is_marking { answer(tab, "14:46") } else { tab.click("Just show the answer") }
  expect saved(tab) == newer
}

test "a refusal keeps the form open with her text, and changes nothing" {
  (log, words) = each(
    ("06:00-10:00 driving / 10:00-10:45 pause", "wheel time is reached at 10:00."),
    ("06:00-08:00 driving / 07:55-08:45 pause", "Line 2 should start at 08:00"),
  )
  tab = open_tab("/")
  enter(tab, form_of(log))
  expect tab.has_text(css(".day-entry [role=alert]"), words) and in_fields(tab) == form_of(log)
  expect stored_text(tab) is none
  tab.click("Cancel")
  expect tab.is_visible("When must Marta stop?") and reopened(tab) == DayForm {}
}

test "a line that holds a second span is refused by its number, and the form keeps her text" {
  (log, number) = each(
    ("06:00-07:00 driving 07:00-07:10 pause 07:10-09:50 driving", 1),
    ("06:00-07:00 driving /  / 07:00-07:10 pause 0710 – 9.50 DRIVING", 3),
  )
  tab = open_tab("/")
  enter(tab, form_of(log))
  expect tab.texts(css(".day-entry [role=alert]"))
    == ["Line {number} holds more than one span. Write one span to a line."]
  expect in_fields(tab) == form_of(log) and stored_text(tab) is none
}

test "times in a remark are ignored if no activity follows them" {
  tab = open_tab("/")
  show_answer_to(
    tab,
    form_of("06:00-07:00 driving / 07:00-07:10 pause 10 min, dock slot 07:30-08:00"),
  )
  expect tab.texts(css("#headline")) == ["Ines must stop at 10:10."]
  expect tab.has_text(css(".brief"), "The leg to Corby fits, with 18 min to spare.")
}

test "the form can be filled in and sent with the keyboard alone" {
  tab = open_tab("/")
  enter(tab, form_of("06:00-07:00 driving", leg: ""))
  tab.type("Leg length", "1h")
  tab.press("tab")
  expect tab.is_focused("Duty log")
  tab.press("tab")
  tab.press("tab")
  tab.press("enter")
  expect saved(tab).last_entered == form_of("06:00-07:00 driving", leg: "1h")
}

test "a day's list pastes in as the same history" {
  tab = open_tab("/")
  answer(tab, "13:50")
  tab.click("Read the day as a list")
  listed = tab.texts(css(".day-list li")).join("\n")
  enter(tab, DayForm { driver: "Marta", to: "Harlow", leg: "2h10", duty_log: listed })
  expect saved(tab).question == Drill().question and saved(tab).is_entered()
}

test "starting over forgets the entered day, even if none has been answered" {
  tab = open_tab("/")
  enter(tab, form_of(split_log))
  tab.click("Start over")
  tab.click("Forget my results")
  expect tab.is_visible("When must Marta stop?") and reopened(tab) == DayForm {}
}

test "a day is judged by rules that another tab has just saved" {
  tab = open_tab("/")
  theirs = seen_under(Rules { ..invented, wheel: 180 })
  store(tab, theirs, is_heard: false)
  enter(tab, form_of(split_log))
  expect tab.has_text(css(".day-entry [role=alert]"), "wheel time is reached at 09:36.")
  expect saved(tab) == theirs and tab.texts(css(".rule-card .figure"))[0] == "3h"
}

test "a mark for an entered day isn't taken for a dealt one with the same history" {
  tab = open_tab("/")
  enter(tab, form_of(split_log))
  dealt = save_text(saved(tab)).replace(`"reason":"entered"`, `"reason":"opening"`)
  store_text(tab, dealt, is_heard: false)
  answer(tab, "14:46")
  expect saved(tab).answered == 0 and tab.texts(css(".eyebrow")) == ["Day 1"]
}

test "the longest names fit a phone" {
  tab = open_tab("/")
  tab.resize(360, 740)
  enter(tab, DayForm { ..form_of(split_log), driver: "W".repeat(30), to: "W".repeat(30) })
  tab.type("Must stop at", "15:00")
  expect not tab.overflows_horizontally(css("html"))
  tab.click("Check and show counters")
  expect not tab.overflows_horizontally(css("html"))
}
