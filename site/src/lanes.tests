import test_tabs { BrowserTab, css, open_tab }
import ./helpers { drive, load, pause, question_of }
import ./rules { Rules, invented }
import ./visits { answer, open_on }

with test_tabs

fn line(tab: BrowserTab, selector: Str) -> Text? { tab.attribute(css(selector), "points") }

test "the counters are hidden until the day is answered, and then show each sum" {
  tab = open_tab("/")
  expect tab.count(css(".lane")) == 0
  answer(tab, "13:50")
  expect tab.texts(css(".lane .used"))
    == ["2h10 of 4h used", "2h30 of 5h15 used", "3h50 of 8h30 used", "6h of 12h used"]
  expect tab.texts(css(".lane .left"))
    == ["1h50 left → 13:50", "2h45 left → 14:45", "4h40 left → 16:40", "6h left → 18:00"]
  expect tab.texts(css(".lane.first b")) == ["Wheel time"]
  expect tab.count(css(".believed")) == 0
}

test "the lines follow the day, and a credited pause is drawn where the reckoning failed" {
  tab = open_tab("/")
  answer(tab, "15:10")

  // The real break is complete at minute 170, and the short pause ends at 290.
  expect line(tab, ".wheel .count")
    == "0,0 30,0 130,-100 169,-100 170,0 175,0 255,-80 290,-80 340,-130 360,-130 470,-240"
  expect line(tab, ".work .count") == "0,0 130,-130 169,-130 170,0 175,0 255,-80 290,-80 470,-260"
  expect line(tab, ".daily .count")
    == "0,0 30,0 130,-100 175,-100 255,-180 290,-180 340,-230 360,-230 470,-340"
  expect line(tab, ".shift .count") == "0,0 470,-470"
  expect line(tab, ".work .beyond") == "470,-260 525,-315"
  expect line(tab, ".wheel .believed") == "289,-80 290,0 340,-50 360,-50 550,-240"
  expect tab.count(css(".believed")) == 2
  expect tab.attribute(css(".work .ceiling"), "y1") == "-315"
}

test "a missed split is drawn as a count that never fell" {
  tab = open_on(question_of([drive(60), pause(15), drive(80), pause(25), drive(10), load(40)]))
  answer(tab, "11:20")
  expect line(tab, ".wheel .believed") == "179,-140 180,-140 190,-150 230,-150 320,-240"
}

test "a shift without its pauses is drawn standing still in each" {
  tab = open_on(question_of([load(300), pause(45), load(200), pause(50)]))
  answer(tab, "19:35")
  expect line(tab, ".shift .believed") == "300,-300 345,-300 545,-500 595,-500 815,-720"
}

test "the limit that was watched is tagged, and one that's switched off has no counter" {
  tab = open_on(question_of([drive(100), load(120)], rules: Rules { ..invented, daily: none }))
  answer(tab, "12:00")
  expect tab.texts(css(".lane b")) == ["Wheel time", "Work time", "Shift length"]
  expect tab.texts(css(".wheel .tag")) == ["Gives your minute"]
  expect tab.texts(css(".work .tag")) == ["Reached first"]
}

// The minute at the middle of each match, on the first day's strip, which is 630 minutes long.
fn middles(tab: BrowserTab, selector: Str) -> List<Int> {
  plot = tab.bounding_box(css(".plot"))
  tab.bounding_boxes(css(selector)).map(
    box => ((box.x + box.width / 2.0 - plot.x) / plot.width * 630.0).round().to_int_clamped(0, 630)
  )
}

test "everything is drawn at its minute, and the pointer reads the counters there" {
  tab = open_tab("/")
  tab.resize(1280, 1000)
  answer(tab, "15:10")
  plot = tab.bounding_box(css(".wheel .graph"))
  for (selector, from, to) in [
    (".misread", 255, 290), (".bar.leg", 360, 490), (".plot .now", 360, 360),
    (".plot .yours", 550, 550), (".plot .stop", 470, 470), (".work .pin.stop", 470, 470),
  ] {
    box = tab.bounding_box(css(selector))
    expect (box.x - plot.x - plot.width * F64(from) / 630.0).abs() < 1.5
    expect (box.x + box.width - plot.x - plot.width * F64(to) / 630.0).abs() < 1.5
  }

  bars = tab.bounding_boxes(css(".bar:not(.leg)"))
  expect bars.map(bar => ((bar.x - plot.x) / plot.width * 630.0).round().to_int_clamped(0, 630))
    == [0, 30, 130, 175, 255, 290, 340]
  expect bars.map(bar => (bar.width / plot.width * 630.0).round().to_int_clamped(0, 630))
    == [30, 100, 45, 80, 35, 50, 20]

  expect middles(tab, ".reached") == [470, 525]
  expect middles(tab, ".graph .pin.yours") == [550, 550, 550, 550]
  expect middles(tab, ".credit") == [152, 272]
  expect middles(tab, ".hour") == List.filled_by(11, hour => 60 * hour)

  tab.point_at(css(".wheel .graph"), plot.width * 270.0 / 630.0, 20.0)
  expect tab.texts(css(".probe"))
    == ["1h20 at 10:30", "1h20 at 10:30", "3h at 10:30", "4h30 at 10:30"]
  tab.hover(css("h1"))
  expect tab.count(css(".probe")) == 0
}

test "limits that tie are both reached first, here and in the logbook" {
  tab = open_on(question_of([drive(100), load(75)]))
  answer(tab, "11:15")
  expect tab.texts(css(".lane:has(.tag.stop) b")) == ["Wheel time", "Work time"]
  expect tab.texts(css(".logbook tbody td"))
    == ["Day 1", "Ana", "11:15", "11:15", "Wheel time, Work time", "Right"]
}

test "the counters can be read at a past minute with the keyboard alone" {
  tab = open_tab("/")
  answer(tab, "15:10")
  for stop in ["Next day", "Rest 25 min first", "Read them at"] {
    tab.press("tab")
    expect tab.is_focused(stop)
  }

  tab.press("left")
  expect tab.texts(css(".probe"))
    == ["2h10 at 11:59", "2h29 at 11:59", "3h50 at 11:59", "5h59 at 11:59"]
  expect tab.attribute("Read them at", "aria-valuetext")
    == "11:59: Wheel time 2h10, Work time 2h29, Daily driving 3h50, Shift length 5h59"
}

test "whatever the pointer reads, the keys read too, on today's sheet and on a past day's" {
  set_time_limit(120s)
  tab = open_tab("/")
  tab.resize(1280, 1000)
  answer(tab, "15:10")
  if each(false, true) {
    tab.click("Next day")
    tab.click("Open day 1")
  }

  width = tab.bounding_box(css(".wheel .graph")).width
  for (minute, keys) in [(1, ["home", "right"]), (629, ["end", "left"])] {
    tab.point_at(css(".wheel .graph"), width * F64(minute) / 630.0, 20.0)
    pointed = tab.texts(css(".probe"))
    tab.hover(css(".key-count"))
    expect pointed.size == 4 and tab.count(css(".probe")) == 0
    for pressed in keys { tab.press_in("Read them at", pressed) }
    expect tab.texts(css(".probe")) == pointed
  }
}
