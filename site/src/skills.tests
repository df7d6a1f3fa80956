import ./rules { Split, invented }

fn reset_by(after: Rules) -> List<Skill> {
  var progress = Progress()
  for skill in Skill.all { progress.note(skill, true) }
  progress.follow_change(invented, after)
  Skill.all.filter(skill => progress.record(skill).standing() == :untested)
}

test "each rule resets its own skills" {
  expect reset_by(invented) == []
  expect reset_by(Rules { ..invented, wheel: 270 }) == [:wheel]
  expect reset_by(Rules { ..invented, work: none }) == [:work]
  expect reset_by(Rules { ..invented, daily: 540 }) == [:daily]
  expect reset_by(Rules { ..invented, shift: 780 }) == [:shift]
  expect reset_by(Rules { ..invented, full_break: 45 }) == [:short_pauses, :loading]
  expect reset_by(Rules { ..invented, split: Split { first: 15, second: 30 } })
    == [:short_pauses, :split_breaks]
  expect reset_by(Rules { ..invented, wheel: 270, shift: none }) == [:wheel, :shift]
}

test "a slip makes a skill shaky until three days in a row are right" {
  var progress = Progress(), standings = List<Standing>()
  for is_right in [true, false, true, true, true, false] {
    progress.note(:work, is_right)
    standings.push(progress.record(:work).standing())
  }

  expect standings == [:learning, :shaky, :shaky, :shaky, :solid, :shaky]
}

test "only the latest results are kept" {
  var progress = Progress()
  progress.note(:work, false)
  for _ in 0..results_kept { progress.note(:work, true) }
  expect progress.record(:work).results == List.filled(results_kept, true)
}

test "a skill stays shaky through runs that are ended, after its slip has left the results" {
  var progress = Progress()
  progress.note(:work, false)
  for _ in 0..results_kept {
    progress.note(:work, true)
    progress.note(:work, true)
    progress.end_run(:work)
    expect progress.record(:work).standing() == :shaky
  }

  for _ in 0..3 { progress.note(:work, true) }
  expect progress.record(:work).standing() == :solid
}
