import test_tabs { css, open_tab }
import ./drill { Drill }
import ./trainee { mark_rightly }
import ./visits { answer, answer_rightly, store }

with test_tabs

test "answered days are listed, newest first" {
  tab = open_tab("/")
  expect tab.has_text(css(".logbook"), "Answer a day, and it's logged here.")
  answer(tab, "14:45")
  expect tab.texts(css(".logbook tbody td"))
    == ["Day 1", "Marta", "14:45", "13:50", "Wheel time", "Watched only work time"]
  tab.click("Next day")
  answer_rightly(tab)
  expect tab.texts(css(".logbook .link")) == ["Day 2", "Day 1"]
  expect tab.texts(css(".logbook .status")) == ["Right", "Watched only work time"]
  tab.click("Open day 2")
  expect tab.texts(css(".past-day .eyebrow")) == ["Day 2"]
}

test "a past day is opened under the rules that it had, and leaves today's mark alone" {
  tab = open_tab("/")
  answer(tab, "15:10")
  tab.click("Edit rules")
  tab.type("Break", "30")
  tab.click("Save rules")
  tab.type("Must stop at", "12:34")
  tab.click("Open day 1")
  expect tab.texts(css("#past-headline")) == ["Marta must stop at 13:50, 1h20 before your mark."]
  expect tab.texts(css(".past-day .relief .figure")) == ["40 min", "15 + 25 min"]
  expect tab.count(css(".past-day .lane")) == 4
  tab.click("Close")
  expect tab.count(css(".lane")) == 0 and tab.value("Must stop at") == "12:34"
}

test "a full logbook's oldest day can be reached" {
  var drill = Drill()
  for seed in 0..52 {
    mark_rightly(edit drill)
    drill.next_day(seed)
  }

  tab = open_tab("/")
  store(tab, drill)
  tab.reload()
  var days = tab.texts(css(".logbook .link"))
  while not tab.is_disabled("Next page") {
    tab.click("Next page")
    days.append(tab.texts(css(".logbook .link")))
  }

  expect days == List.filled_by(50, i => Text("Day {52 - i}"))
}
