import test_tabs { BrowserTab, css, open_tab }
import ./drill { seen_under }
import ./rules { Rule, Rules, Split, invented }
import ./visits { answer, answer_rightly, saved, store }

with test_tabs

// A right answer to the first day counts for short pauses and for wheel time.
fn editor_after_one_day() -> BrowserTab {
  tab = open_tab("/")
  answer(tab, "13:50")
  tab.click("Edit rules")
  tab
}

fn skills_seen(tab: BrowserTab) -> List<Text> { tab.texts(css(".skills li:has(.passed) h3")) }

test "changing a rule resets the skills that the editor names, and keeps the rest" {
  (field, text, named, kept) = each<(Str, Str, Str, List<Text>)>(
    ("Wheel time", "4h30", "1 skill: wheel time", ["Short pauses"]),
    ("Work time", "6", "1 skill: work time", ["Short pauses", "Wheel time"]),
    ("Break", "45", "2 skills: short pauses, long loading", ["Wheel time"]),
    ("Second part", "30", "2 skills: short pauses, split breaks", ["Wheel time"]),
  )
  tab = editor_after_one_day()
  tab.type(field, text)
  expect tab.texts(css(".effect")) == ["Saving deals a new day, and resets {named}."]
  tab.click("Save rules")
  expect skills_seen(tab) == kept
  expect tab.texts(css(".lead .eyebrow")) == ["Day 2"] and tab.count(css(".origin.edited")) == 1
}

test "the card shows the edited rules after a reload, and the invented ones can be put back" {
  tab = editor_after_one_day()
  tab.type("Daily driving", "9:00")
  tab.type("Shift length", "13h")
  tab.type("First part", "10")
  tab.click("Use work time")
  tab.click("Save rules")
  tab.reload()
  expect tab.texts(css(".rule-card .figure")) == ["4h", "9h", "13h", "40 min", "10 + 25 min"]
  expect tab.texts(css(".origin")) == ["invented", "edited", "edited", "invented", "edited"]

  tab.click("Edit rules")
  tab.click("Use the invented rules")
  tab.click("Save rules")
  expect saved(tab).question.rules == invented
}

test "saving the same rules, or canceling, changes nothing" {
  tab = editor_after_one_day()
  before = saved(tab)
  tab.type("Wheel time", "240 min")
  expect tab.texts(css(".effect")) == ["Nothing has changed, so no skill is reset."]
  tab.click("Save rules")
  tab.click("Edit rules")
  tab.type("Wheel time", "3h")
  tab.press("escape")
  expect saved(tab) == before
  tab.click("Edit rules")
  expect tab.value("Wheel time") == "4h"
}

test "rules that make no sense can't be saved, and a rule that's off isn't checked" {
  tab = editor_after_one_day()
  tab.type("Break", "25")
  tab.press("enter")
  expect tab.texts(css(".problem"))
    == ["Each part must be at least 5 min, and shorter than a break."]
  expect tab.is_disabled("Save rules") and saved(tab).question.rules == invented
  tab.click("Use split break")
  tab.click("Save rules")
  expect saved(tab).question.rules == Rules { ..invented, full_break: 25, split: none }
}

test "whichever rules are switched off, the card and the counters show just those in force" {
  tab = open_tab("/")
  tab.click("Edit rules")
  var titles: List<Text> = ["Wheel time"]
  for title in ["Work time", "Daily driving", "Shift length"] {
    if each(true, false) { titles.push(title) } else { tab.click("Use {title.lower_ascii()}") }
  }

  tab.click("Save rules")
  expect saved(tab).question.rules.limits().map(limit => Text(limit.title)) == titles
  expect tab.texts(css(".rule-card dt")) == titles + ["Break", "Split break"]
  answer_rightly(tab)
  expect tab.texts(css(".lane b")) == titles
}

test "an editor that was left open doesn't undo a rule that another tab has changed since" {
  tab = open_tab("/")
  tab.click("Edit rules")
  other = open_tab("/")
  other.click("Edit rules")
  other.type("Wheel time", "3h")
  other.click("Save rules")
  tab.type("Shift length", "13h")
  tab.click("Save rules")
  expect saved(tab).question.rules == Rules { ..invented, wheel: 180, shift: 780 }
}

// One edit to each rule, as the field, what's typed in it, and the skills that it resets.
const edits: List<(Text, Text, List<Skill>)> = [
  ("Wheel time", "3h", [:wheel]),
  ("Work time", "6h", [:work]),
  ("Daily driving", "9h", [:daily]),
  ("Shift length", "13h", [:shift]),
  ("Break", "45 min", [:short_pauses, :loading]),
  ("Second part", "30 min", [:short_pauses, :split_breaks]),
]

test "whatever another tab changes meanwhile, saving changes just the rule that she edited" {
  set_time_limit(300s)
  (field, text, reset) = each(edits)
  theirs = each(
    Rules { ..invented, wheel: 270 },
    Rules { ..invented, work: none },
    Rules { ..invented, daily: 480 },
    Rules { ..invented, shift: none },
    Rules { ..invented, full_break: 50 },
    Rules { ..invented, split: Split { first: 15, second: 20 } },
  )
  is_heard = each(true, false)
  tab = open_tab("/")
  tab.click("Edit rules")
  tab.type(field, text)
  store(tab, seen_under(theirs), is_heard: is_heard)
  tab.click("Save rules")

  // A tab that hadn't heard first shows her the rules as they now are.
  if not is_heard {
    expect saved(tab) == seen_under(theirs)
    tab.click("Save rules")
  }

  after = saved(tab)
  expect Rule.all.count(rule => after.question.rules.differs(theirs, rule)) == 1
  expect Skill.all.filter(skill => after.progress.record(skill).results.is_empty()) == reset
  tab.click("Edit rules")
  expect tab.value(field) == text
}

test "a break that's typed as two numbers isn't saved as one" {
  tab = editor_after_one_day()
  tab.type("Break", "1 10")
  expect tab.texts(css(".problem")) == ["Write a length from 10 min to 2h."]
}

test "a limit that's out of its range is given that range, in its own row" {
  tab = open_tab("/")
  tab.click("Edit rules")
  tab.type("Wheel time", "8h01")
  tab.type("Shift length", "59 min")
  expect tab.texts(css(".faulty b, .faulty .problem")) == [
    "Wheel time",
    "Write a length from 1h to 8h, such as 4h30.",
    "Shift length",
    "Write a length from 1h to 16h, such as 8h30.",
  ]
  expect tab.texts(css(".effect")) == ["Mend the rule that's marked, and then you can save."]
  expect tab.is_disabled("Save rules")
}
