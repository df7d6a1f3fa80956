import test_tabs { css, open_tab }
import ./day { Day }
import ./helpers { drive, load, pause, question_of }
import ./question { Question }
import ./rules { Rules, invented }
import ./visits { answer, open_on, saved }

with test_tabs

const marker = "Mark on the strip"

test "a typed time is marked on the strip, and says what becomes of the leg" {
  tab = open_tab("/")
  tab.type("Must stop at", "1410")
  expect tab.texts(css(".pin.yours")) == ["You 14:10"]
  expect tab.texts(css("#call"))
    == ["That's 2h10 more driving, so you'd give out the leg to Harlow."]
  tab.click("1 minute earlier")
  expect tab.value("Must stop at") == "14:09"
  expect tab.texts(css("#call"))
    == ["That's 2h09 more driving, so you'd hold back the leg to Harlow."]
}

test "a blank, half-typed or impossible time isn't taken as an answer" {
  tab = open_tab("/")
  tab.type("Must stop at", each("", "13:5", "11:59", "00:01", "soon"))
  tab.click("Check and show counters")
  expect tab.texts(css("#call.danger")) == ["Mark the strip, or type a time from 12:00 to 00:00."]
  expect tab.count(css(".pin.yours")) == 0 and tab.is_visible("When must Marta stop?")
}

test "the keys move the mark, and keep it on the strip" {
  tab = open_tab("/")
  for (keys, time) in [
    ("left", "12:00"), ("right", "12:05"), ("shift+right", "12:06"), ("pageup", "12:36"),
    ("end", "16:30"), ("right", "16:30"), ("home", "12:00"),
  ] {
    tab.press_in(marker, keys)
    expect tab.value("Must stop at") == time
  }
}

test "a time past the end of the strip is flagged at its edge, and can be nudged" {
  tab = open_tab("/")
  tab.resize(360, 740)
  tab.type("Must stop at", "23:58")
  tab.click("1 minute earlier")
  expect tab.texts(css(".pin.yours")) == ["You 23:57 →"]
  tab.click("5 minutes later")
  expect tab.texts(css(".pin.yours")) == ["You 00:00 →"]
  expect not tab.overflows_horizontally(css("html"))
  tab.click("Check and show counters")
  expect tab.texts(css("#headline")) == ["Marta must stop at 13:50, 10h10 before your mark."]
  expect not tab.overflows_horizontally(css("html"))
}

test "a typed time can be more than 24 hours after clock-in" {
  rules = Rules { ..invented, work: none, daily: 16 * 60, shift: none }
  tab = open_on(question_of([load(800), drive(100)], rules: rules))
  answer(tab, "11:20")
  expect saved(tab).attempt?.mark == 29 * 60 + 20
  expect tab.texts(css(".diagnosis b")) == ["Watched only daily driving."]
}

test "the keys carry the mark across midnight, and Enter checks it" {
  late = question_of([drive(100), load(20)])
  tab = open_on(Question { ..late, day: Day { ..late.day, clock_in: 21 * 60 + 39 } })
  for (keys, time) in [
    ("pageup", "00:09"), ("pagedown", "23:39"), ("end", "04:09"), ("shift+left", "04:08"),
    ("down", "04:03"), ("up", "04:08"),
  ] {
    tab.press_in(marker, keys)
    expect tab.value("Must stop at") == time
  }

  tab.press_in(marker, "enter")
  expect tab.texts(css("#headline")) == ["Ana must stop at 01:59, 2h09 before your mark."]
}

test "on the longest strip that there can be, a time names one minute" {
  rules = Rules { ..invented, wheel: 480, work: none, daily: none, shift: none }
  tab = open_on(question_of([load(860), pause(40)], rules: rules))
  answer(tab, each("05:31", "06:00", "20:59"))
  expect tab.texts(css("#call.danger")) == ["Mark the strip, or type a time from 21:00 to 05:30."]
  answer(tab, "05:00")
  expect (saved(tab).attempt?.mark, saved(tab).right) == (23 * 60, 1)
}

test "a drag moves the mark in fives until it's let go" {
  tab = open_tab("/")
  pixels_a_minute = tab.bounding_box(marker).width / 270.0
  tab.point_at(marker, 61.0 * pixels_a_minute, 90.0)
  tab.pointer_down()
  expect tab.value("Must stop at") == "13:00"
  tab.point_at(marker, -50.0, 90.0)
  expect tab.value("Must stop at") == "12:00"
  tab.point_at(marker, 108.0 * pixels_a_minute, 90.0)
  tab.pointer_up()
  tab.point_at(marker, 10.0, 90.0)
  expect tab.value("Must stop at") == "13:50"
}

test "a right click doesn't mark the strip" {
  tab = open_tab("/")
  expect tab.bounding_box(marker).width > 0.0
  tab.right_click(marker)
  expect tab.value("Must stop at") == ""
}

test "a finger that scrolls the page leaves the mark where it was" {
  tab = open_tab("/")
  tab.resize(390, 700)
  tab.type("Must stop at", "16:00")
  tab.finger_down(marker, 20.0, 150.0)
  expect tab.value("Must stop at") != "16:00"
  tab.finger_move(marker, 20.0, 20.0)
  tab.finger_up()
  expect tab.value("Must stop at") == "16:00"
}

test "the next day starts with no mark" {
  tab = open_tab("/")
  tab.type("Must stop at", "13:50")
  tab.press("enter")
  tab.click("Next day")
  expect tab.value("Must stop at") == "" and tab.texts(css(".lead .eyebrow")) == ["Day 2"]
}
