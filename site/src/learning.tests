import ./drill { Drill, showing }
import ./helpers { form_of, split_log }
import ./slips
import ./trainee { first_answer, mark_rightly, results, split_answer, split_now }

test "a right answer counts once, for just the skills that the day tested" {
  var drill = Drill()
  drill.answer(first_answer)
  drill.answer(first_answer)
  expect results(drill) == [(:short_pauses, [true]), (:wheel, [true])]
  expect (drill.answered, drill.right, drill.logbook.size, drill.day_number()) == (1, 1, 1, 1)
}

test "a mark that no slip explains is wrong, but blames no skill" {
  var drill = Drill()
  drill.answer(first_answer + 5)
  expect (drill.answered, drill.right, results(drill)) == (1, 0, [])
}

test "right answers on an entered day are scored and logged, and count for no skill" {
  var drill = Drill()
  for _ in 0..3 {
    drill.enter(form_of(split_log))
    drill.answer(split_answer)
  }

  expect (drill.answered, drill.right, results(drill)) == (3, 3, [])
  expect drill.logbook.map(attempt => attempt.is_entered) == [true, true, true]

  // The same history counts when it's dealt.
  var dealt = showing(Drill(), drill.question)
  dealt.answer(split_answer)
  expect results(dealt) == [(:split_breaks, [true]), (:wheel, [true])]
}

test "a slip on an entered day counts and steers, and getting it right later doesn't undo that" {
  var drill = Drill()
  drill.enter(form_of(split_log))
  drill.answer(split_now)
  drill.next_day(1)
  expect drill.reason == :after_slip(:split_breaks)
  drill.enter(form_of(split_log))
  drill.answer(split_answer)
  expect results(drill) == [(:split_breaks, [false])]
}

test "a trainee with one bad habit is found out, and cleared of the others" {
  habit = each(Skill.all)
  var drill = Drill(), days_for_habit = 0
  for seed in 0..60 {
    slip = slips.that_matter(drill.question).last_where(slip => slip.skill() == habit)
    if slip is not none { days_for_habit += 1 }
    drill.answer(slip?.mark(drill.question) else drill.question.answer())
    drill.next_day(seed)
  }

  expect Skill.all.filter(skill => drill.progress.record(skill).standing() == :shaky) == [habit]
  expect days_for_habit >= 30
  expect drill.logbook.map(attempt => Int(attempt.number)) == List.filled_by(50, i => i + 11)
}

test "a trainee who is always right ends up solid at everything" {
  var drill = Drill()
  for seed in 0..40 {
    mark_rightly(edit drill)
    drill.next_day(seed)
  }

  expect Skill.all.all(skill => drill.progress.record(skill).standing() == :solid)
}

type Reply = right | late | slip(u8)
type Turn = dealt(Reply) | practiced(Reply) | entered(Reply)

fn mark_for(question: Question, reply: Reply) -> Int {
  traps = slips.that_matter(question)
  match reply {
    :slip(choice) if not traps.is_empty() => traps[choice % traps.size].mark(question)
    :right => question.answer()
    else => question.answer() + 7
  }
}

test "whatever she answers, a skill's standing follows her run on the dealt days that test it" (
  turns: List<Turn>,
  seed: u32,
) {
  set_time_limit(120s)
  var drill = Drill(), runs = Skill.all.map(_ => 0), longest = 0
  var standings = Skill.all.map(_ => skills.Standing.untested)
  for number, turn in turns[..min(turns.size, 30)] {
    :dealt(reply) | :practiced(reply) | :entered(reply) = turn
    match turn {
      :dealt(_) => drill.next_day(seed + number)
      :practiced(_) => drill.practice(:split_breaks, seed + number)
      :entered(_) => drill.enter(form_of(split_log))
    }

    mark = mark_for(drill.question, reply)
    drill.answer(mark)
    if standings[0] != :shaky { longest = 0 }
    pauses = slips.that_matter(drill.question).filter(slip => slip.skill() == :short_pauses)
    is_telling = pauses.any(slip => (slip.pause_length(drill.question) else 0) >= longest)
    for i, skill in Skill.all {
      is_tested = turn is not :entered(_) and skills_tested(drill.question).has(skill)
      if judge(drill.question, mark).blamed()?.skill() == skill {
        (runs[i], standings[i]) = (0, :shaky)
        longest = max(longest, blamed_pause(drill.question, mark) else 0)
      } else if is_tested and mark == drill.question.answer() {
        if skill == :short_pauses and not is_telling { continue }
        runs[i] += 1
        if standings[i] == :untested { standings[i] = :learning }
        if runs[i] == 3 { standings[i] = :solid }
      } else if is_tested {
        runs[i] = 0
      }
    }

    expect Skill.all.map(skill => drill.progress.record(skill).standing()) == standings
  }
}
