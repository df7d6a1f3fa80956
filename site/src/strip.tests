import test_tabs { BrowserTab, css, open_tab }
import ./helpers { busy_log, by_turns, drive, form_of, load, question_of }
import ./rules { Rules, invented }
import ./visits { answer, enter, open_on }

with test_tabs

fn right_edge(tab: BrowserTab, selector: Str) -> F64 {
  box = tab.bounding_box(css(selector))
  box.x + box.width
}

test "a leg stops at the strip's edge, and has an arrow only if it goes on" {
  (leg, label, arrows) =
    each(("4h30", "4h30 leg", 0), ("4h31", "4h31 leg →", 1), ("8h30", "8h30 leg →", 1))
  tab = open_tab("/")
  enter(tab, form_of(busy_log, leg: leg))
  expect tab.texts(css(".bar.leg")) == [label] and tab.count(css(".leg.onward")) == arrows
  expect (right_edge(tab, ".bar.leg") - right_edge(tab, ".plot")).abs() < 1.0
}

// Every label holds its words, is on the screen, and is clear of the others.
fn expect_tidy(tab: BrowserTab) {
  expect not tab.overflows_horizontally(css("html"))
  plot = tab.bounding_box(css(".plot"))
  boxes = tab.bounding_boxes(css(".lettering, .marker span"))
  for i, box in boxes {
    expect not boxes[..i].any(other => other.overlaps(box))
    expect box.x > plot.x - 9.0 and box.x + box.width < plot.x + plot.width + 9.0
  }

  for selector in [".now .flag", ".leg span"] {
    expect not tab.overflows_horizontally(css(selector))
  }
}

fn is_list_open(tab: BrowserTab) -> Bool { tab.attribute(css(".day-list"), "open") is not none }

test "a busy day with a long leg is tidy, before and after the answer" {
  set_time_limit(120s)
  tab = open_tab("/")
  tab.resize(each(360, 1280), 800)
  enter(tab, form_of(busy_log, leg: "6h40"))
  expect_tidy(tab)
  expect (right_edge(tab, ".bar.leg") - right_edge(tab, ".plot")).abs() < 1.0
  answer(tab, "14:34")
  expect tab.texts(css("#headline")) == ["Right. Ines must stop at 14:34."]
  expect tab.has_text(css(".brief"), "The leg to Corby is 4h52 too long.")
  expect_tidy(tab)
  expect (right_edge(tab, ".bar.leg") - right_edge(tab, ".plot")).abs() < 1.0
}

test "a past day's strip is laid out for its own width" {
  tab = open_tab("/")
  tab.resize(360, 800)
  enter(tab, form_of(busy_log, leg: "6h40"))
  answer(tab, "13:00")
  tab.click("Open day 1")
  boxes = tab.bounding_boxes(css(".past-day .lettering"))
  expect boxes.size > 30 and not tab.overflows_horizontally(css(".past-day"))
  for i, box in boxes { expect not boxes[..i].any(other => other.overlaps(box)) }
  expect not tab.overflows_horizontally(css(".past-day .now .flag"))
}

test "a hundred spans can't all be labeled, so the list is already open" {
  set_time_limit(120s)
  tab = open_tab("/")
  tab.resize(each(360, 1280), 800)
  expect not is_list_open(tab)
  enter(tab, form_of(by_turns(100)))
  expect tab.texts(css(".now")) == ["Now 07:40"]
  expect is_list_open(tab) and tab.texts(css(".day-list li")).size == 100
  expect_tidy(tab)
  tab.click("Just show the answer")
  expect tab.texts(css("#headline")) == ["Ines must stop at 10:50."] and is_list_open(tab)
  expect_tidy(tab)
  enter(tab, form_of(by_turns(101)))
  expect tab.has_text(css(".day-entry [role=alert]"), "too many spans")
}

test "the list opens when a narrower window loses a label, and she can close it" {
  tab = open_tab("/")
  tab.resize(1280, 800)
  enter(
    tab,
    form_of(
      "6:00-9:00 driving / 9:00-9:10 pause / 9:10-9:15 loading / 9:15-9:25 pause / 9:25-9:30 loading / 9:30-9:40 pause / 9:40-10:20 driving"
    ),
  )
  expect not is_list_open(tab) and tab.texts(css(".bar.pause span")).size == 3
  tab.resize(360, 800)
  expect is_list_open(tab) and tab.texts(css(".bar.pause span")).size == 2
  tab.click("Read the day as a list")
  tab.click("5 minutes later")
  expect not is_list_open(tab)
}

test "the shortest and longest histories are tidy, under the shortest and longest wheel time" {
  set_time_limit(120s)
  rules = Rules { ..invented, wheel: each(60, 480), work: none, shift: none }
  log = each("06:00-06:01 pause", "06:00-20:30 loading / 20:30-20:45 pause / 20:45-21:00 driving")
  question = form_of(log, leg: "8h30").question(rules)
  tab = open_on(question)
  tab.resize(each(360, 740, 1280), 800)
  expect_tidy(tab)
  (hint, shaded) = (tab.bounding_box(css(".marker span")), tab.bounding_box(css(".ahead")))
  expect hint.x >= shaded.x and hint.x + hint.width <= shaded.x + shaded.width
  expect tab.has_text(css(".marker"), "Click or drag")
  expect not tab.overflows_horizontally(css(".marker span"))
  for minute in [question.last_mark(), question.day.now()] {
    tab.type("Must stop at", question.day.time(minute))
    expect_tidy(tab)
  }

  tab.click("Check and show counters")
  expect tab.texts(css(".flag")).size == 3
  expect_tidy(tab)
}

test "a phone labels every second hour of a long strip" {
  rules = Rules { ..invented, wheel: 480, work: none, shift: none }
  tab = open_on(question_of([drive(400), load(500)], rules: rules))
  tab.resize(360, 800)
  expect tab.texts(css(".hour span")).join(" ") == "06 08 10 12 14 16 18 20 22 00 02 04"
  expect not is_list_open(tab)
}
