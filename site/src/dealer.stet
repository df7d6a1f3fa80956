// Chooses the skill that the next day is for, and has the builder make that day.
import json { Json }
import random { Rng }
import ./aim { Aim }
import ./builder { can_build, can_practice }
import ./question { Question }
import ./rules { Rules }
import ./skills { Progress, Skill }
import ./slips { Slip }
import ./verdict { exposes, turns_on_pause }

// Why a day is on show. If it was dealt, the trainee is only told once she has answered it.
pub type Reason =
  // It was built for no skill, as the first day is, and any day under rules that leave none.
  | no_skill
  | after_slip(Skill)
  | chosen(Skill)
  | in_turn(Skill)
  | entered

pub Reason is Json { no_skill as "opening" }

// Deals a day for one of the slips that she may just have made, or else for any skill.
pub fn next(rules: Rules, progress: Progress, suspects: [Slip], seed: Int) -> (Question, Reason) {
  claim result.0.rules == rules and suits(result.0, result.1, progress)
  claim if suspects.any(slip => can_practice(rules, slip.skill())) {
    suspects.any(slip => result.1 == :after_slip(slip.skill()))
  }

  var rng = random.new(seed)
  var untried: List<Slip> = suspects
  while not untried.is_empty() {
    invariant every slip in untried { suspects.has(slip) }
    invariant every slip in suspects { untried.has(slip) or not can_practice(rules, slip.skill()) }

    suspect = untried.remove(rng.below(untried.size))
    skill = suspect.skill()
    if deal(rules, progress, skill, edit rng) is some(question) {
      return (question, :after_slip(skill))
    }
  }

  in_turn(rules, progress, edit rng)
}

// Deals a day for a skill that she has picked, if the rules allow one.
pub fn chosen(rules: Rules, progress: Progress, skill: Skill, seed: Int) -> Question? {
  var rng = random.new(seed)
  deal(rules, progress, skill, edit rng)
}

// Picks a skill by chance, with the shaky ones likeliest, and passes over any that can't be built.
fn in_turn(rules: Rules, progress: Progress, edit rng: Rng) -> (Question, Reason) {
  claim result.0.rules == rules and suits(result.0, result.1, progress)

  var untried: List<Skill> = Skill.all
  while not untried.is_empty() {
    invariant every skill: Skill { untried.has(skill) or not can_practice(rules, skill) }

    weights = untried.map(skill => F64(progress.record(skill).standing().weight))
    skill = untried.remove(rng.weighted(weights) else panic("every standing has some weight"))
    if deal(rules, progress, skill, edit rng) is some(question) {
      return (question, :in_turn(skill))
    }
  }

  (builder.plain(rules), :no_skill)
}

// Days get longer as a skill's run does.
fn deal(rules: Rules, progress: Progress, skill: Skill, edit rng: Rng) -> Question? {
  claim if result is some(question) {
    question.rules == rules and suits(question, :chosen(skill), progress)
  }

  claim if can_practice(rules, skill) { result is not none }

  size = 5 + 2 * min(progress.record(skill).run.length, 3)
  builder.deal(rules, aim_for(rules, progress, skill), size, 1 + rng.below(1_000_000_000))
}

// What a day has to catch to be built for a skill, or to count in its favor. Where no day with so
// long a pause is found, any day for short pauses will do.
pub fn aim_for(rules: Rules, progress: Progress, skill: Skill) -> Aim {
  if skill == :short_pauses
      and progress.pause_to_drill is some(minutes)
      and can_build(rules, :pause_of(minutes)) {
    return :pause_of(minutes)
  }

  :any_slip(skill)
}

// A day exposes the skill that it was dealt for, and isn't too easy for her habit. It's only dealt
// for no skill if none can be practiced.
pub spec fn suits(question: Question, reason: Reason, progress: Progress) -> Bool {
  match reason {
    :after_slip(skill) | :chosen(skill) | :in_turn(skill) => exposes(question, skill)
      and not (skill == :short_pauses and misses_her_pause(question, progress))
    :no_skill => every skill: Skill { not can_practice(question.rules, skill) }
    :entered => false
  }
}

// Whether she could credit the pause to drill and still get this day right, though the search finds
// a day on which she couldn't.
pub spec fn misses_her_pause(question: Question, progress: Progress) -> Bool {
  progress.pause_to_drill is some(minutes)
    and can_build(question.rules, :pause_of(minutes))
    and not turns_on_pause(question, minutes)
}
