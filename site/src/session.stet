// The drill as this browser has saved it. Every change to it goes through here.
import storage
import ./builder
import ./day_form { DayForm }
import ./drill { Drill }
import ./question { Question }
import ./rules { Rules }
import ./skills { Skill }

live saved = storage.slot("drill", Drill())

pub live drill = @saved.value
pub live rules_in_force = @drill.question.rules
pub live drillable = Skill.all.filter(skill => builder.can_build(@rules_in_force, skill))

// Another tab may have moved on to another day, which this mark isn't meant for. That day can have
// the same history, if one of the two was entered.
pub fn answer(question: Question, mark: Int) {
  is_entered = @drill.is_entered()
  @saved.change(it => if it.question == question and it.is_entered() == is_entered { it.answer(mark) })
}

pub fn enter(form: DayForm) { @saved.change(it => it.enter(form)) }

pub fn next_day() {
  seed = new_seed()
  @saved.change(it => it.next_day(seed))
}

pub fn practice(skill: Skill) {
  seed = new_seed()
  @saved.change(it => it.practice(skill, seed))
}

// Returns false, and changes nothing, if another tab has saved rules that she hasn't been shown.
pub fn change_rules(edited: Rules) -> Bool {
  (shown, seed) = (copy @rules_in_force, new_seed())
  @saved.change(it => {
    is_current = it.question.rules == shown
    if is_current { it.change_rules(edited, seed) }
    is_current
  })
}

pub fn start_over() {
  seed = new_seed()
  @saved.change(it => it.start_over(seed))
}

fn new_seed() -> Int { Random.below(1_000_000_000) }
