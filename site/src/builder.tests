import ./clock
import ./counters { Activity }
import ./model
import ./rules { Split, invented }
import ./verdict { judge }

test "under the starting rules, a day for any skill catches someone who lacks it" (seed: u32) {
  for skill in Skill.all {
    question = build(invented, :any_slip(skill), 6, seed) else panic("no day for {skill.name}")
    traps = slips.that_matter(question).filter(slip => slip.skill() == skill)
    expect not traps.is_empty() and question.day.leg.minutes <= invented.wheel
    expect question.first_limits().size == 1
    for trap in traps {
      expect trap.mark(question) > question.day.now()
      expect judge(question, trap.mark(question)) is :slipped(blamed) and blamed.skill() == skill
    }
  }
}

test "under any rules, the plain model agrees with a built day's answer" (
  rules: Rules,
  skill: Skill,
  seed: u32,
) {
  set_time_limit(120s)
  question = deal(rules, :any_slip(skill), 8, seed) else plain(rules)
  expect model.first_minute_at_a_limit(rules, question.day.spans) == question.answer()
  expect question.day.now() + question.day.leg.minutes <= question.horizon() < clock.minutes_a_day
}

fn drillable(rules: Rules) -> List<Skill> { Skill.all.filter(skill => can_practice(rules, skill)) }

test "a skill is left out only where the rules give it nothing to do" {
  expect drillable(invented) == Skill.all
  expect drillable(Rules {
    wheel: 270,
    work: 360,
    daily: 540,
    shift: 780,
    full_break: 45,
    split: Split { first: 15, second: 30 },
  }) == Skill.all

  expect drillable(Rules {
    wheel: 480,
    work: none,
    daily: 660,
    shift: 840,
    full_break: 30,
    split: none,
  }) == [:short_pauses, :loading, :wheel, :daily, :shift]

  expect not drillable(Rules { ..invented, work: 180 }).has(:wheel)
}

test "days differ, grow with the size that's asked for, and have legs on both sides of the answer" {
  small = List
    .filled_by(30, seed => seed)
    .filter_map(seed => build(invented, :any_slip(:short_pauses), 4, seed))
  large = List
    .filled_by(30, seed => seed)
    .filter_map(seed => build(invented, :any_slip(:short_pauses), 10, seed))
  expect Set.of(small.map(question => question.day.spans)).size == 30
  expect small.sum(it => it.day.spans.size) + 30 < large.sum(it => it.day.spans.size)
  expect 8 <= small.count(question => question.leg_fits(question.answer())) <= 22
}

// The starting rules with one limit set to each whole hour that it can be, or one rule off.
fn with_one_edit() -> List<Rules> {
  var edits: List<Rules> = [
    Rules { ..invented, work: none }, Rules { ..invented, daily: none },
    Rules { ..invented, shift: none }, Rules { ..invented, split: none },
    Rules { ..invented, full_break: 30 }, Rules { ..invented, full_break: 120 },
  ]
  for minutes in 60..=16 * 60 by 60 {
    if minutes <= 8 * 60 { edits.push(Rules { ..invented, wheel: minutes }) }
    edits.push(Rules { ..invented, work: minutes })
    edits.push(Rules { ..invented, daily: minutes })
    edits.push(Rules { ..invented, shift: minutes })
  }

  edits
}

test "whichever rule is edited, a skill can't be made solid by remembering one day" {
  set_time_limit(120s)
  rules = each(with_one_edit())
  for skill in drillable(rules) {
    histories = List.filled_by(3, seed => deal(rules, :any_slip(skill), 5, seed + 1)?.day.spans)
    expect Set.of(histories).size == 3
  }
}

test "whichever rule is edited, short pauses can be drilled by any pause that's too short" {
  set_time_limit(120s)
  rules = each(with_one_edit())
  if not can_practice(rules, :short_pauses) { return }
  for minutes in [1, 12, 25, rules.full_break - 10, rules.full_break - 5, rules.full_break - 1] {
    histories = List.filled_by(3, seed => deal(rules, :pause_of(minutes), 5, seed + 1)?.day.spans)
    expect Set.of(histories).size == 3
  }
}

test "a known day can be varied into others for the same skill" {
  skill = each(Skill.all)
  known = build(invented, :any_slip(skill), fewest_spans, 0) else panic("no day for {skill.name}")
  var rng = random.new(1)
  days = List.filled_by(10, _ => varied(known, :any_slip(skill), edit rng))
  expect days.all(question => is_fair(question, :any_slip(skill)))
  expect Set.of(days.map(question => question.day.spans)).size == 10
}

// Every day of three or four spans, with a few lengths from the very short to the very long.
fn short_days(rules: Rules) -> List<Question> {
  var all = List<Question>(), latest: List<List<Span>> = [[]]
  for size in 1..=4 {
    var longer = List<List<Span>>()
    for start in latest {
      for activity in Activity.all {
        if start.last()?.activity == activity { continue }
        for minutes in [5, 25, 90, 220, 450] {
          spans = start + [Span { activity, minutes }]
          if day.length(spans) > day.longest_history { continue }
          question = ask(rules, unstaffed(spans)) else continue
          if size >= fewest_spans and activity != :driving { all.push(question) }
          longer.push(spans)
        }
      }
    }

    latest = longer
  }

  all
}

test "whichever rule is edited, a skill that some short day would drill can be practiced" {
  set_time_limit(120s)
  rules = each(with_one_edit())
  days = short_days(rules)
  missed = Skill.all.filter(
    skill => not can_practice(rules, skill) and days.any(it => is_fair(it, :any_slip(skill)))
  )
  expect not days.is_empty() and missed == []
}
