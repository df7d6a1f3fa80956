// How the pause that she credited is remembered, and steers both the dealing and the learning.
import ./counters { Span }
import ./drill { Drill, attempts_kept, showing }
import ./helpers { drive, load, loaded, pause, question_of, save_text }
import ./rules { Rules, invented }
import ./trainee {
  credit_an_entered_pause, expect_never_cleared, first_short_pause_mark, mark_by_habit,
  practice_pauses_rightly,
}

test "someone who goes on taking 30 or 35 min for a break stays shaky after Marta's day" {
  set_time_limit(120s)
  var drill = Drill()
  drill.answer(first_short_pause_mark)
  expect_never_cleared(drill, each(30, 35), 30, 100 * each(0..10))
}

type ShortPause = Int where 1 <= it < 40

test "whatever pause she's caught taking for a break, she isn't cleared while she keeps doing it" (
  habit: ShortPause,
  drawn: ShortPause,
  has_shorter_pause: Bool,
  seed: u32,
) {
  set_time_limit(120s)

  // With only loading between the two pauses, crediting either gives her minute.
  var spans: List<Span> = [drive(90)]
  if has_shorter_pause { spans.extend([pause(1), load(5)]) }
  spans.extend([pause(max(habit, drawn)), drive(20)])
  var drill = showing(Drill(), question_of(spans))
  mark_by_habit(edit drill, habit)
  expect_never_cleared(drill, habit, 6, seed)
}

test "the longest pause that she credited is gone by until she's solid, and then afresh" {
  var drill = Drill()
  for (minutes, longest) in [(20, 20), (37, 37), (10, 37)] {
    credit_an_entered_pause(edit drill, minutes)
    expect drill.progress.pause_to_drill == longest
  }

  practice_pauses_rightly(edit drill, 2)
  expect drill.progress.pause_to_drill == 37
  practice_pauses_rightly(edit drill, 1)
  expect drill.progress.pause_to_drill is none
  credit_an_entered_pause(edit drill, 10)
  expect drill.progress.pause_to_drill == 10
}

test "that pause outlasts the logbook and other rules, but not a reset of short pauses" {
  var drill = Drill()
  credit_an_entered_pause(edit drill, 35)
  for _ in 0..attempts_kept { credit_an_entered_pause(edit drill, 10) }
  drill.change_rules(Rules { ..invented, wheel: 270 }, 1)
  expect loaded(save_text(drill)).progress.pause_to_drill == 35
  match each(0..3) {
    0 => drill.change_rules(Rules { ..invented, full_break: 45 }, 1)
    1 => drill.change_rules(Rules { ..invented, split: none }, 1)
    else => drill.start_over(1)
  }

  expect drill.progress.pause_to_drill is none
  credit_an_entered_pause(edit drill, 10)
  expect drill.progress.pause_to_drill == 10
}

test "where no day has room for so long a pause, any day for short pauses is dealt, and counts" {
  var drill = Drill()
  rules = Rules { ..invented, wheel: 60, full_break: 120 }
  drill.change_rules(rules, 1)
  drill = showing(drill, question_of([drive(30), pause(115)], rules: rules))
  mark_by_habit(edit drill, 115)
  drill.change_rules(Rules { ..rules, shift: 115 }, 1)
  expect drill.progress.pause_to_drill == 115
  practice_pauses_rightly(edit drill, 3)
  expect drill.progress.record(:short_pauses).standing() == :solid
}
