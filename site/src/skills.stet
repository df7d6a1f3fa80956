// What the drill has learned about the trainee, and what it forgets when a rule changes.
import json { Json }
import ./counters { SpanLength }
import ./rules { Limit, Rule, Rules }

pub table Skill | title: Str      | habit: Str {
  short_pauses  | "Short pauses"  | "crediting pauses that are too short"
  split_breaks  | "Split breaks"  | "forgetting split breaks"
  loading       | "Long loading"  | "taking loading for a break"
  wheel         | "Wheel time"    | "losing track of wheel time"
  work          | "Work time"     | "losing track of work time"
  daily         | "Daily driving" | "losing track of daily driving"
  shift         | "Shift length"  | "losing track of the shift"
}

pub Skill is Json

// The skill of noticing when this limit comes first.
pub table skill_for(limit: Limit) -> Skill {
  :wheel => :wheel
  :work  => :work
  :daily => :daily
  :shift => :shift
}

// A skill depends on the rules whose numbers someone has to know in order to have it.
pub table depends_on(skill: Skill, rule: Rule) -> Bool {
  :short_pauses | :full_break or :split => true
  :split_breaks | :split                => true
  :loading      | :full_break           => true
  :wheel        | :wheel                => true
  :work         | :work                 => true
  :daily        | :daily                => true
  :shift        | :shift                => true
  _             | _                     => false
}

pub fn is_reset(skill: Skill, before: Rules, after: Rules) -> Bool {
  claim result == any rule: Rule { depends_on(skill, rule) and before.differs(after, rule) }

  Rule.all.any(rule => depends_on(skill, rule) and before.differs(after, rule))
}

// The same, by the rules' own numbers, so that a slip in the table or in `differs` can't lose a
// record that's still good or keep one that's stale.
pub proof fn what_resets_each_skill(before: Rules, after: Rules) {
  spec is_new_break = before.full_break != after.full_break
  spec is_new_split = before.split != after.split
  claim is_reset(:short_pauses, before, after) == (is_new_break or is_new_split)
  claim is_reset(:split_breaks, before, after) == is_new_split
  claim is_reset(:loading, before, after) == is_new_break
  claim is_reset(:wheel, before, after) == (before.wheel != after.wheel)
  claim is_reset(:work, before, after) == (before.work != after.work)
  claim is_reset(:daily, before, after) == (before.daily != after.daily)
  claim is_reset(:shift, before, after) == (before.shift != after.shift)
}

pub const results_kept = 8
pub const passes_for_solid = 3

// `weight` is how often a day is built for a skill that stands there.
pub table Standing | title: Str     | weight: Int {
  untested         | "Not seen yet" | 4
  shaky            | "Shaky"        | 12
  learning         | "Good so far"  | 3
  solid            | "Solid"        | 1
}

// The right answers in a row up to the latest, and whether the skill was shaky before them.
pub data Run is Json { length: Size, follows_slip: Bool }

pub data Record {
  // The latest results, oldest first. True is a day got right, and false is a slip.
  results: List<Bool> = [],
  // A run can end without a result, and a slip can drop out of the results before it's made good.
  run: Run = Run { length: 0, follows_slip: false },
}

pub fn Record.standing(self) -> Standing {
  claim (result == :untested) == @results.is_empty()

  if @results.is_empty() { return :untested }
  if @run.length >= passes_for_solid { return :solid }
  if @run.follows_slip { :shaky } else { :learning }
}

// Whether `after` is `before` with one more result. Only the oldest may have gone to make room. A
// skill is solid after three right answers in a row, and shaky from a slip until then.
pub spec fn gains(before: Record, after: Record, is_right: Bool) -> Bool {
  dropped = if before.results.size < results_kept { 0 } else { 1 }
  after.results == before.results[dropped..] + [is_right]
    and after.run.length == (if is_right { before.run.length + 1 } else { 0 })
    and (after.standing() == :solid) == (after.run.length >= 3)
    and (after.standing() == :shaky)
      == (not is_right or (before.standing() == :shaky and after.run.length < 3))
}

// Whether `after` is `before` with its run ended, and nothing else changed. A solid skill keeps it.
pub spec fn loses_run(before: Record, after: Record) -> Bool {
  if before.standing() == :solid or before.run.length == 0 { return after == before }
  after.run.length == 0
    and after.results == before.results
    and after.standing() == before.standing()
}

pub type Progress {
  pub readonly records: Map<Skill, Record>,
  // The longest pause that she has been blamed for crediting since short pauses last turned shaky.
  pub readonly pause_to_drill: SpanLength? = none,
}
  claim @pause_to_drill is none or @record(:short_pauses).standing() == :shaky

pub fn Progress.new(take records: Map<Skill, Record> = Map()) -> Progress { Progress { records } }

pub fn Progress.record(self, skill: Skill) -> Record { @records.get(skill) else Record {} }

pub fn Progress.note(edit self, skill: Skill, is_right: Bool) {
  claim @record(skill).results.last() == is_right
  claim gains(old @record(skill), @record(skill), is_right)
  claim every other: Skill { other == skill or @record(other) == old @record(other) }
  claim if @record(:short_pauses).standing() == :shaky { @pause_to_drill == old @pause_to_drill }

  before = @record(skill)
  run = Run {
    length: if is_right { before.run.length + 1 } else { 0 },
    follows_slip: not is_right or before.standing() == :shaky,
  }

  var results = before.results
  if results.size >= results_kept { _ = results.remove(0) }
  results.push(is_right)
  after = Record { results, run }
  if skill == :short_pauses and after.standing() != :shaky { @pause_to_drill = none }
  @records[skill] = after
}

// She has been blamed for crediting a pause of this length.
pub fn Progress.note_pause(edit self, minutes: SpanLength) {
  proved require @record(:short_pauses).standing() == :shaky

  @pause_to_drill = max(minutes, @pause_to_drill else minutes)
}

pub fn Progress.end_run(edit self, skill: Skill) {
  claim loses_run(old @record(skill), @record(skill))
  claim every other: Skill { other == skill or @record(other) == old @record(other) }
  claim @pause_to_drill == old @pause_to_drill

  before = @record(skill)
  if before.standing() == :solid or before.run.length == 0 { return }
  run = Run { length: 0, follows_slip: before.standing() == :shaky }
  @records[skill] = Record { ..before, run }
}

pub fn Progress.follow_change(edit self, before: Rules, after: Rules) {
  claim follows_rules(old self, self, before, after)

  if is_reset(:short_pauses, before, after) { @pause_to_drill = none }
  @records.retain((skill, _) => not is_reset(skill, before, after))
}

// Whether the skills that depend on a changed rule are forgotten, and no others. The pause to drill
// goes with short pauses.
pub spec fn follows_rules(before: Progress, after: Progress, from: Rules, to: Rules) -> Bool {
  (every skill: Skill {
    after.record(skill)
      == (if is_reset(skill, from, to) { Record {} } else { before.record(skill) })
  })
    and after.pause_to_drill
      == (if is_reset(:short_pauses, from, to) { none } else { before.pause_to_drill })
}
