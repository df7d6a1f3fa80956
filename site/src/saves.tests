import test_tabs { css }
import ./helpers { drive, loaded, pause, pauses_that_matter, question_of, save_text }
import ./skills { Standing }
import ./trainee {
  credit_an_entered_pause, expect_never_cleared, mark_rightly, practice_pauses_rightly, results,
}
import ./visits { answer_rightly, open_save, saved }

// The page saved this after a mark of 15:10 on Marta's day, and three days of practice at short
// pauses: right, right and 7 min late.
const two_of_four: Str = embed "samples/two_of_four.json"

test "a save keeps her score, her results, her ended run and the pause that she credited"
    with test_tabs {
  set_time_limit(120s)
  tab = open_save(two_of_four)
  expect tab.texts(css(".score, .skill-short_pauses .badge")) == ["2 of 4 right", "Shaky"]
  expect tab.attribute(css(".skill-short_pauses .results"), "aria-label")
    == "Oldest first: slip, right, right"
  for standing in ["Shaky", "Shaky", "Solid"] {
    tab.click("Practice short pauses")
    expect pauses_that_matter(saved(tab).question).any(minutes => 35 <= minutes <= 39)
    answer_rightly(tab)
    expect tab.texts(css(".skill-short_pauses .badge")) == [standing]
  }
}

test "a save is written back just as it was read" {
  expect save_text(loaded(two_of_four)) == two_of_four
}

test "a saved day that breaks its rules isn't read" {
  saved = save_text(Drill())
  expect json.try_decode<Save>(saved.replace(`"minutes":100`, `"minutes":239`)) is not none
  expect json.try_decode<Save>(saved.replace(`"minutes":100`, `"minutes":240`)) is none
}

test "a save isn't read if its mark is for another day, or if it gives away a dealt day's answer" {
  damaged = each(
    two_of_four.replace(
      `"attempt":{"number":4,"question":{"rules":{"wheel":240`,
      `"attempt":{"number":4,"question":{"rules":{"wheel":241`,
    ),
    save_text(Drill()).replace(`"is_answer_shown":false`, `"is_answer_shown":true`),
  )
  expect json.try_decode<Save>(damaged) is none
}

test "a pause that was left in a save after short pauses turned solid isn't taken up again" {
  var drill = loaded(two_of_four)
  practice_pauses_rightly(edit drill, 3)
  drill = loaded(json.encode(Save { ..Save(drill), longest_pause: 35 }))
  credit_an_entered_pause(edit drill, 10)
  expect drill.progress.pause_to_drill == 10
}

// Written out, so that a change to both the writer and the reader can't lose people's saves.
const early_save = """
  \{"question":\{"rules":\{"wheel":240,"work":315,"daily":510,"full_break":40,
  "split":\{"first":15,"second":25}},"day":\{"driver":"Tomas","clock_in":420,"spans":[
  \{"activity":"driving","minutes":140},\{"activity":"pause","minutes":25}],
  "leg":\{"to":"Long Ford","minutes":150}}},"reason":\{"after_slip":"short_pauses"},
  "progress":\{"records":[["short_pauses",\{"results":[false]}]]},"log":[\{"number":1,"question":
  \{"rules":\{"wheel":240,"full_break":40},"day":\{"driver":"Marta","clock_in":360,"spans":[
  \{"activity":"loading","minutes":30}],"leg":\{"to":"Harlow","minutes":130}}},"mark":250}],
  "answered":1,"right":0}
  """

test "a save in the first layout is still read" {
  drill = loaded(early_save)
  expect drill.question.rules == Rules { ..invented, shift: none }
  expect (drill.question.answer(), drill.reason) == (265, :after_slip(:short_pauses))
  expect results(drill) == [(:short_pauses, [false])]
  expect (drill.logbook.map(attempt => attempt.mark), drill.day_number()) == ([250], 2)
  expect not drill.logbook[0].is_entered and drill.last_entered is none
}

test "a record from an earlier save keeps its standing, and its run goes on or is ended" {
  (results, standing) = each(("true,true", Standing.learning), ("false,true,true", :shaky))
  text = early_save.replace(`"short_pauses",{"results":[false`, `"work",{"results":[` + results)
  var progress = copy loaded(text).progress
  expect progress.record(:work).standing() == standing
  is_ended = each(false, true)
  if is_ended { progress.end_run(:work) }
  progress.note(:work, true)
  expect progress.record(:work).standing() == (if is_ended { standing } else { :solid })
}

// The drill as it's read after a build with no runs and no pause has saved it.
fn as_saved_earlier(drill: Drill) -> Drill {
  records = Map.of(results(drill), ((skill, results)) => (skill, SavedRecord { results }))
  save = Save { ..Save(drill), progress: SavedProgress { records }, longest_pause: none }
  loaded(json.encode(save))
}

test "an earlier save gives the pause by its logbook, from the slips since she was solid or reset" {
  var drill = Drill()
  credit_an_entered_pause(edit drill, 39)
  if each(true, false) {
    practice_pauses_rightly(edit drill, 3)
  } else {
    drill.change_rules(Rules { ..invented, split: none }, 1)
  }

  credit_an_entered_pause(edit drill, 30)
  credit_an_entered_pause(edit drill, 10)
  drill = as_saved_earlier(drill)
  expect drill.progress.pause_to_drill == 30
  expect_never_cleared(drill, 30, 10, 1)
}

test "if an earlier save doesn't give the pause, any day for short pauses counts" {
  var drill = loaded(early_save)
  expect drill.progress.pause_to_drill is none
  for _ in 0..3 {
    drill = showing(drill, question_of([drive(80), pause(10), drive(35)]))
    mark_rightly(edit drill)
  }

  expect drill.progress.record(:short_pauses).standing() == :solid
}
