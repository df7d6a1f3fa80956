import test_tabs { BrowserTab, css, open_tab }
import ./helpers { busy_log, ines }
import ./visits { enter }

with test_tabs

fn right_edge(tab: BrowserTab, selector: Str) -> F64 {
  box = tab.bounding_box(css(selector))
  box.x + box.width
}

test "a leg stops at the strip's edge, and has an arrow only if it goes on" {
  (leg, label, arrows) =
    each(("4h30", "4h30 leg", 0), ("4h31", "4h31 leg →", 1), ("8h30", "8h30 leg →", 1))
  tab = open_tab("/")
  enter(tab, ines(busy_log, leg: leg))
  expect tab.texts(css(".bar.leg")) == [label] and tab.count(css(".leg.onward")) == arrows
  expect (right_edge(tab, ".bar.leg") - right_edge(tab, ".plot")).abs() < 1.0
}
