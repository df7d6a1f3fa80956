// The rules as they're being typed, which may not make sense yet.
import ./clock
import ./rules { BreakLength, LongLimit, PartLength, Rule, Rules, Split, WheelLimit, invented }

pub data RuleForm {
  wheel: Text,
  work: Text,
  daily: Text,
  shift: Text,
  full_break: Text,
  first_part: Text,
  second_part: Text,
  has_work: Bool,
  has_daily: Bool,
  has_shift: Bool,
  has_split: Bool,
}

// A rule that's off is filled in with its starting value, ready for when it's switched on.
pub fn RuleForm.new(from: Rules) -> RuleForm {
  split = from.split else invented.split
  RuleForm {
    wheel: clock.length(from.wheel),
    work: (from.work else invented.work).map(minutes => clock.length(minutes)) else "",
    daily: (from.daily else invented.daily).map(minutes => clock.length(minutes)) else "",
    shift: (from.shift else invented.shift).map(minutes => clock.length(minutes)) else "",
    full_break: clock.length(from.full_break),
    first_part: split.map(parts => clock.length(parts.first)) else "",
    second_part: split.map(parts => clock.length(parts.second)) else "",
    has_work: from.work is not none,
    has_daily: from.daily is not none,
    has_shift: from.shift is not none,
    has_split: from.split is not none,
  }
}

// Takes in a change that another tab made, in each rule that she hasn't edited here.
pub fn RuleForm.follow(edit self, before: Rules, after: Rules) {
  (was, now) = (RuleForm(before), RuleForm(after))
  if @wheel == was.wheel { @wheel = now.wheel }
  if @full_break == was.full_break { @full_break = now.full_break }
  if @has_work == was.has_work and @work == was.work {
    self = RuleForm { ..self, has_work: now.has_work, work: now.work }
  }

  if @has_daily == was.has_daily and @daily == was.daily {
    self = RuleForm { ..self, has_daily: now.has_daily, daily: now.daily }
  }

  if @has_shift == was.has_shift and @shift == was.shift {
    self = RuleForm { ..self, has_shift: now.has_shift, shift: now.shift }
  }

  if @has_split == was.has_split
      and @first_part == was.first_part
      and @second_part == was.second_part {
    @has_split = now.has_split
    @first_part = now.first_part
    @second_part = now.second_part
  }
}

// The rules, or none while any of them has a problem.
pub fn RuleForm.read(self) -> Rules? {
  Rules {
    wheel: try wheel_limit(@wheel),
    work: if @has_work { try long_limit(@work) } else { none },
    daily: if @has_daily { try long_limit(@daily) } else { none },
    shift: if @has_shift { try long_limit(@shift) } else { none },
    full_break: try break_length(@full_break),
    split: if @has_split { try @split() } else { none },
  }
}

pub fn RuleForm.problem(self, rule: Rule) -> Text? {
  long = "Write a length from 1h to 16h, such as 8h30."
  match rule {
    :wheel if wheel_limit(@wheel) is none => "Write a length from 1h to 8h, such as 4h30."
    :work if @has_work and long_limit(@work) is none => long
    :daily if @has_daily and long_limit(@daily) is none => long
    :shift if @has_shift and long_limit(@shift) is none => long
    :full_break if break_length(@full_break) is none => "Write a length from 10 min to 2h."
    :split if @has_split and @split() is none =>
      "Each part must be at least 5 min, and shorter than a break."
    else => none
  }
}

// While the break itself is unreadable, the parts aren't faulted for being longer than it.
fn RuleForm.split(self) -> Split? {
  split = Split { first: try part_length(@first_part), second: try part_length(@second_part) }
  full_break = break_length(@full_break) else return split
  if rules.fits_under(split, full_break) { split } else { none }
}

fn wheel_limit(text: Str) -> WheelLimit? { WheelLimit.of(try clock.read_length(text, 60)) }
fn long_limit(text: Str) -> LongLimit? { LongLimit.of(try clock.read_length(text, 60)) }
fn break_length(text: Str) -> BreakLength? { BreakLength.of(try clock.read_length(text, 1)) }
fn part_length(text: Str) -> PartLength? { PartLength.of(try clock.read_length(text, 1)) }
