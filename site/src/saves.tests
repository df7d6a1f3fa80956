import test_tabs { css, open_blank_tab }
import ./slips
import ./visits { answer, saved }

with test_tabs

// The page saved this after a mark of 15:10 on Marta's day, and three days of practice at short
// pauses: right, right and 7 min late.
const two_of_four: Str = embed "samples/two_of_four.json"

test "a save keeps her score, her results, her ended run and the pause that she credited" {
  set_time_limit(120s)
  tab = open_blank_tab()
  tab.store(:local, "drill", two_of_four)
  tab.visit("/")
  expect tab.texts(css(".score, .skill-short_pauses .badge")) == ["2 of 4 right", "Shaky"]
  expect tab.attribute(css(".skill-short_pauses .results"), "aria-label")
    == "Oldest first: slip, right, right"
  for standing in ["Shaky", "Shaky", "Solid"] {
    tab.click("Practice short pauses")
    question = saved(tab).question
    expect slips.that_matter(question)
      .any(slip => slip is :credited_pause(index) and 35 <= question.day.spans[index].minutes <= 39)
    answer(tab, question.day.time(question.answer()))
    expect tab.texts(css(".skill-short_pauses .badge")) == [standing]
  }
}
