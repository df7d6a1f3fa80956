import ./counters { Span }
import ./drill { Drill, after_results, showing }
import ./helpers { drive, pause, question_of }
import ./rules { invented }
import ./trainee { first_short_pause_mark, results }
import ./verdict { judge }

test "the day after a slip is built for that slip" (seed: u32) {
  var drill = Drill()
  drill.answer(first_short_pause_mark)
  expect results(drill) == [(:short_pauses, [false])]
  drill.next_day(seed)
  expect drill.reason == :after_slip(:short_pauses) and exposes(drill.question, :short_pauses)
  expect drill.attempt is none and drill.day_number() == 2
}

test "after an unclear mark, a suspect that no day is found for gives way to another" {
  // Crediting the last pause, and watching only daily driving, both lead to minute 560.
  rules = Rules { ..invented, work: 240 }
  spans = [drive(200), pause(40), drive(180), pause(10)]
  var drill = showing(Drill(), question_of(spans, rules: rules))
  drill.answer(560)
  expect judge(drill.question, 560).suspects().map(slip => slip.skill())
    == [:short_pauses, :wheel, :work]

  // Under these rules, wheel time can tie with work time, but never comes first alone.
  expect not can_practice(rules, :wheel)
  drill.next_day(each(0..30))
  expect drill.reason is :after_slip(:short_pauses | :work)
}

// A hundred days that are dealt in turn, after these results for short pauses.
fn days_after(outcomes: [Bool]) -> List<Drill> {
  start = after_results(:short_pauses, outcomes)
  List.filled_by(100, seed => {
    var drill = copy start
    drill.next_day(seed)
    drill
  })
}

test "a shaky skill comes up about one day in three, and a solid one seldom" {
  expect days_after([false]).count(drill => drill.reason == :in_turn(:short_pauses)) >= 25
  expect days_after([true, true, true]).count(drill => drill.reason == :in_turn(:short_pauses))
    <= 10
}

test "a skill's days get longer with its run" {
  var totals = List<Int>()
  for run in 0..4 {
    var drill = after_results(:short_pauses, List.filled(run, true)), total = 0
    for seed in 0..20 {
      drill.practice(:short_pauses, seed)
      total += drill.question.day.spans.size
    }

    totals.push(total)
  }

  expect totals[0] < totals[1] < totals[2] < totals[3]
}

test "where a skill's days are hard to find, practice doesn't deal the same one over again" {
  var drill = Drill(), histories = Set<List<Span>>()
  drill.change_rules(Rules { ..invented, daily: 180 }, 0)
  for seed in 0..3 {
    drill.practice(:short_pauses, seed)
    _ = histories.add(drill.question.day.spans)
  }

  expect drill.reason == :chosen(:short_pauses) and histories.size == 3
}
