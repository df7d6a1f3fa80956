// The drill as this browser has saved it. Every change to it goes through here.
import storage
import ./builder
import ./day_form { DayForm }
import ./drill { Drill, Save }
import ./question { Question }
import ./rules { Rules }
import ./skills { Skill }

live saved = storage.slot("drill", Save(Drill()))

pub live drill = @saved.value.drill()
pub live rules_in_force = @drill.question.rules
pub live drillable = Skill.all.filter(skill => builder.can_practice(@rules_in_force, skill))

pub fn answer(question: Question, mark: Int) {
  is_entered = @drill.is_entered()
  change(it => if is_still_on(it, question, is_entered) { it.answer(mark) })
}

pub fn show_answer(question: Question) {
  change(it => if is_still_on(it, question, true) { it.show_answer() })
}

pub fn rest_first(question: Question) {
  is_entered = @drill.is_entered()
  change(it => if is_still_on(it, question, is_entered) { it.rest_first() })
}

// Another tab may have moved on to another day, which her press isn't meant for. That day can have
// the same history, if one of the two was entered.
fn is_still_on(newest: Drill, question: Question, is_entered: Bool) -> Bool {
  newest.question == question and newest.is_entered() == is_entered
}

pub fn enter(form: DayForm) { change(it => it.enter(form)) }

pub fn next_day() {
  seed = new_seed()
  change(it => it.next_day(seed))
}

pub fn practice(skill: Skill) {
  seed = new_seed()
  change(it => it.practice(skill, seed))
}

// Returns false, and changes nothing, if another tab has saved rules that she hasn't been shown.
pub fn change_rules(edited: Rules) -> Bool {
  (shown, seed) = (copy @rules_in_force, new_seed())
  change(it => {
    is_current = it.question.rules == shown
    if is_current { it.change_rules(edited, seed) }
    is_current
  })
}

pub fn start_over() {
  seed = new_seed()
  change(it => it.start_over(seed))
}

// Changes the newest save, which may be another tab's.
fn change<R: Owned, E>(make_change: pure fn(edit Drill) -> R fails E) -> R fails E {
  @saved.change(save => {
    var newest = save.drill()
    outcome = make_change(edit newest)
    save = Save(newest)
    outcome
  })
}

fn new_seed() -> Int { Random.below(1_000_000_000) }
