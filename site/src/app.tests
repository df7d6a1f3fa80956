import test_tabs { css, open_tab }

with test_tabs

test "the starting rules are on show, and each is labeled as invented" {
  tab = open_tab("/")
  expect tab.texts(css(".rule-card dt"))
    == ["Wheel time", "Work time", "Daily driving", "Shift length", "Break", "Split break"]
  expect tab.texts(css(".rule-card .figure"))
    == ["4h", "5h15", "8h30", "12h", "40 min", "15 + 25 min"]
  expect tab.texts(css(".rule-card .origin")) == List.filled(6, Text("invented"))
}

test "the first day reads the same on the strip and in the list" {
  tab = open_tab("/")
  expect tab.texts(css(".bar.driving")) == ["1h40", "1h20", "50m"]
  expect tab.texts(css(".bar.loading")) == ["30m", "20m"]
  expect tab.texts(css(".bar.pause")) == ["45m", "35m"]
  expect tab.texts(css(".bar.leg")) == ["2h10 leg"]
  expect tab.texts(css(".now")) == ["Now 12:00"]
  tab.click("Read the day as a list")
  expect tab.texts(css(".log li")) == [
    "06:00–06:30 Loading 30 min", "06:30–08:10 Driving 1h40", "08:10–08:55 Pause 45 min",
    "08:55–10:15 Driving 1h20", "10:15–10:50 Pause 35 min", "10:50–11:40 Driving 50 min",
    "11:40–12:00 Loading 20 min",
  ]
}
