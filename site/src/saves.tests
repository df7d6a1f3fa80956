import test_tabs { css }
import ./helpers { pauses_that_matter }
import ./slips
import ./visits { answer_rightly, open_save, saved }

with test_tabs

// The page saved this after a mark of 15:10 on Marta's day, and three days of practice at short
// pauses: right, right and 7 min late.
const two_of_four: Str = embed "samples/two_of_four.json"

test "a save keeps her score, her results, her ended run and the pause that she credited" {
  set_time_limit(120s)
  tab = open_save(two_of_four)
  expect tab.texts(css(".score, .skill-short_pauses .badge")) == ["2 of 4 right", "Shaky"]
  expect tab.attribute(css(".skill-short_pauses .results"), "aria-label")
    == "Oldest first: slip, right, right"
  for standing in ["Shaky", "Shaky", "Solid"] {
    tab.click("Practice short pauses")
    expect pauses_that_matter(saved(tab).question).any(minutes => 35 <= minutes <= 39)
    answer_rightly(tab)
    expect tab.texts(css(".skill-short_pauses .badge")) == [standing]
  }
}
