import test_tabs { BrowserTab, css, open_tab }
import ./drill { Drill, showing }
import ./helpers { drive, form_of, load, pause, pauses_that_matter, question_of }
import ./rules { Rules, invented }
import ./verdict { exposes }
import ./visits { answer, answer_late, answer_rightly, enter, open_on, saved, store }

with test_tabs

test "a slip is reported as a habit, and three right days clear it" {
  tab = open_tab("/")
  expect tab.texts(css(".skills .badge")) == List.filled(7, Text("Not seen yet"))
  answer(tab, "15:10")
  expect tab.texts(css("#findings")) == [
    "Watch out for crediting pauses that are too short. More days are built on which that matters.",
  ]
  expect tab.texts(css(".shaky h3")) == ["Short pauses"]
  expect tab.texts(css(".score")) == ["0 of 1 right"]

  for standing in ["Shaky", "Shaky", "Solid"] {
    tab.click("Practice short pauses")
    answer_rightly(tab)
    expect tab.texts(css(".skill-short_pauses .badge")) == [standing]
  }

  expect tab.attribute(css(".skill-short_pauses .results"), "aria-label")
    == "Oldest first: slip, right, right, right"
  expect (
    tab.count(css(".skill-short_pauses .slipped")),
    tab.count(css(".skill-short_pauses .passed")),
  ) == (1, 3)
  expect tab.texts(css(".score")) == ["3 of 4 right"]
  expect tab.has_text(css("#findings"), "No bad habit on record.")
}

// Answers a day for short pauses this many minutes late, and gives that skill's standing.
fn practice_pauses(tab: BrowserTab, late: Int) -> Text {
  tab.click("Practice short pauses")
  answer_late(tab, late)
  tab.texts(css(".skill-short_pauses .badge")).join("")
}

test "three right answers with wrong ones between them don't make a skill solid" {
  set_time_limit(120s)
  tab = open_tab("/")
  for late in [0, 7, 7, 0, 7, 7, 0] { expect practice_pauses(tab, late) == "Good so far" }
  expect tab.texts(css(".score")) == ["3 of 7 right"]
  tab.reload()
  expect practice_pauses(tab, 0) == "Good so far"
  expect practice_pauses(tab, 0) == "Solid"
  expect practice_pauses(tab, 7) == "Solid"
}

test "after she credits Marta's 35 min pause, her days turn on one as long, until she's solid" {
  set_time_limit(120s)
  tab = open_tab("/")
  answer(tab, "15:10")
  for (button, standing) in [
    ("Next day", "Shaky"),
    ("Practice short pauses", "Shaky"),
    ("Practice short pauses", "Solid"),
  ] {
    tab.reload()
    tab.click(button)
    expect pauses_that_matter(saved(tab).question).any(minutes => 35 <= minutes <= 39)
    answer_rightly(tab)
    expect tab.texts(css(".skill-short_pauses .badge")) == [standing]
  }
}

test "a day with only a shorter pause than she credited counts for its other skills alone" {
  tab = open_tab("/")
  has_slipped = each(true, false)
  if has_slipped { answer(tab, "15:10") }
  question = question_of([drive(80), load(20), pause(10), drive(35), load(40)])
  drill = if has_slipped { saved(tab) } else { Drill() }
  store(tab, showing(drill, question))
  answer(tab, "11:10")
  expect tab.attribute(css(".skill-loading .results"), "aria-label") == "Oldest first: right"
  expect tab.attribute(css(".skill-short_pauses .results"), "aria-label")
    == "Oldest first: {if has_slipped { "slip" } else { "right" }}"
}

test "watching only one limit is charged to the limit that was missed" {
  tab = open_tab("/")
  answer(tab, "14:45")
  expect tab.texts(css(".shaky h3")) == ["Wheel time"]
  expect tab.texts(css(".last-slip")) == ["Last slip: watched only work time"]

  // Wheel time has 30 minutes left at 10:00, and the shift runs to 12:00.
  rules = Rules { ..invented, shift: 360 }
  question = question_of([drive(210), load(30)], rules: rules)
  store(tab, showing(saved(tab), question))
  answer(tab, "12:00")
  expect tab.texts(css(".last-slip")) == ["Last slip: watched only shift length"]
}

expect [in_a_list(["a"]), in_a_list(["a", "b"]), in_a_list(["a", "b", "c"])]
  == ["a", "a and b", "a, b and c"]

test "practice deals a day for that skill, and drops a mark that was half made" {
  skill = each(Skill.all)
  tab = open_tab("/")
  tab.type("Must stop at", "13:50")
  tab.click("Practice {skill.title.lower_ascii()}")
  expect exposes(saved(tab).question, skill) and tab.value("Must stop at") == ""
  expect tab.texts(css(".lead .eyebrow")) == ["Day 1"] and tab.is_focused(css("#headline"))
}

test "a skill that the rules give nothing to do can't be practiced" {
  tab = open_on(question_of([drive(60), load(20)], rules: Rules { ..invented, split: none }))
  expect tab.texts(css(".idle h3")) == ["Split breaks"]
  expect tab.count(css(".skills li button")) == 6
}

test "a record stays on show when a change to another rule leaves its skill no days" {
  tab = open_tab("/")
  answer(tab, "14:45")
  tab.click("Edit rules")
  tab.type("Work time", "3h")
  tab.click("Save rules")
  expect tab.texts(css(".idle h3")) == ["Wheel time"]
  expect tab.texts(css(".skill-wheel .badge")) == ["Shaky"]
  expect tab.count(css(".skill-wheel button")) == 0
  expect tab.texts(css("#findings")) == [
    "Watch out for losing track of wheel time. More days are built on which that matters, where your rules allow.",
  ]
}

test "starting over asks first" {
  tab = open_tab("/")
  answer(tab, "13:50")
  tab.click("Start over")
  tab.click("Cancel")
  expect tab.texts(css(".score")) == ["1 of 1 right"]
  tab.click("Start over")
  tab.click("Forget my results")
  expect tab.texts(css(".skills .badge")) == List.filled(7, Text("Not seen yet"))
  expect tab.is_visible("When must Marta stop?") and saved(tab).answered == 0
}

test "she's only called solid once every skill that can be drilled is" {
  var progress = Progress()
  for skill in [Skill.wheel, :wheel, :wheel, :work] { progress.note(skill, true) }
  expect findings(progress, [:wheel]).starts_with("Solid on every skill.")
  expect findings(progress, [:wheel, :work]).starts_with("No bad habit on record.")
  expect findings(progress, []) == "These rules leave no skill to drill. Try longer limits."
}

test "work time can still be practiced when it's raised to eight hours" {
  tab = open_tab("/")
  tab.click("Edit rules")
  tab.type("Work time", "8h")
  tab.click("Save rules")
  expect tab.texts(css(".idle h3")) == []
  tab.click("Practice work time")
  expect saved(tab).question.first_limits() == [:work]
}

test "three habits are listed in the order of their skills" {
  tab = open_tab("/")
  answer(tab, "14:45")
  expect tab.texts(css(".diagnosis p")) == [
    "Watched only work time. Your minute is when work time runs out, but wheel time runs out first. Work out what's left of every limit, and take the least.",
  ]
  enter(tab, form_of("06:00-07:40 driving / 07:40-08:25 loading"))
  answer(tab, "12:25")
  enter(tab, form_of("06:00-07:00 driving / 07:00-07:20 pause"))
  answer(tab, "11:20")
  expect tab.texts(css("#findings")) == [
    "Watch out for crediting pauses that are too short, taking loading for a break and losing track of wheel time. More days are built on which that matters.",
  ]
}
