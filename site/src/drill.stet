// The whole drill as one value, and what each of the page's controls does to it.
import ./attempt { Attempt }
import ./book
import ./builder { can_practice }
import ./day_form { DayForm, Refusal }
import ./dealer { Reason }
import ./first_day
import ./learning
import ./question { Question, every_mark_can_be_typed }
import ./rest { RestLength }
import ./rules { Rules, invented }
import ./skills { Progress, Record, Skill, follows_rules }

part saves

pub const attempts_kept = 50

// Other files can only change it through its methods, so their claims cover the whole page.
pub type Drill {
  // The rules in force are the question's own, so the two can't disagree.
  pub readonly question: Question,
  pub readonly reason: Reason = :no_skill,
  // This is none until the question is answered.
  pub readonly attempt: Attempt? = none,
  // Whether she asked for an entered day's answer in place of marking it.
  pub readonly is_answer_shown: Bool = false,
  pub readonly progress: Progress = Progress(),
  // The latest attempts, oldest first.
  pub readonly logbook: List<Attempt> = [],
  pub readonly answered: Size = 0,
  pub readonly right: Size = 0,
  // The last day that was entered and accepted, as it was typed.
  pub readonly last_entered: DayForm? = none,
}
  where (attempt is none or attempt?.question == question)
    and (not is_answer_shown or (reason == :entered and attempt is none))
  // Apart from an answer and starting over, nothing touches a skill unless it changes a rule that
  // the skill depends on. That goes for methods that are added later too. `show` is one private
  // step of the others, which answer for it.
  claim every method except [answer, start_over, show] {
    follows_rules(old @progress, @progress, old @question.rules, @question.rules)
  }
  // Nor does anything else touch the score or the logbook.
  claim every method except [answer, start_over] {
    @logbook == old @logbook and @answered == old @answered and @right == old @right
  }
  // The form's day is kept through other days and other rules.
  claim every method except [enter, start_over] { @last_entered == old @last_entered }

pub fn Drill.new() -> Drill {
  claim result.question.rules == invented

  Drill { question: first_day.question() }
}

pub fn Drill.is_entered(self) -> Bool { @reason == :entered }

pub fn Drill.day_number(self) -> Int { @attempt?.number else (@answered + 1) }

pub fn Drill.awaits_mark(self) -> Bool { @attempt is none and not @is_answer_shown }

// Takes a mark, unless the day has one already, its answer is on show or the minute can't be
// marked.
pub fn Drill.answer(edit self, mark: Int) {
  spec is_taken =
    old @attempt is none and not old @is_answer_shown and (old @question).can_mark(mark)
  claim @question == old @question and @reason == old @reason
  claim is_taken or identical(self, old self)

  // The mark is scored.
  claim if is_taken {
    @answered == old @answered + 1
      and @right == old @right + (if mark == @question.answer() { 1 } else { 0 })
  }

  // It's put on show and in the logbook, from which only the oldest day can drop out.
  claim if is_taken {
    @attempt is some(attempt)
      and attempt.mark == mark
      and attempt.number == @answered
      and attempt.is_entered == (@reason == :entered)
      and @logbook
        == (old @logbook)[if (old @logbook).size < attempts_kept { 0 } else { 1 }..] + [attempt]
  }

  // The skills learn from it, so every rule in learning.stet holds of them.
  claim if is_taken and @attempt is some(attempt) {
    identical(@progress, learning.after(old @progress, attempt))
  }

  if not @awaits_mark() or not @question.can_mark(mark) { return }
  attempt = Attempt { number: @answered + 1, question: @question, mark, is_entered: @is_entered() }
  @progress = learning.after(@progress, attempt)
  @answered += 1
  if attempt.is_right() { @right += 1 }
  if @logbook.size >= attempts_kept { _ = @logbook.remove(0) }
  @logbook.push(attempt)
  @attempt = attempt
}

// Gives away the answer to an entered day that hasn't been marked, and does nothing else.
pub fn Drill.show_answer(edit self) {
  claim identical(self, Drill { ..old self, is_answer_shown: @is_answer_shown })
  claim @is_answer_shown == (@reason == :entered and @attempt is none)

  if @is_entered() and @attempt is none { @is_answer_shown = true }
}

// Whatever the day, typing the time that the page gives as its answer is taken, and scored as
// right.
pub fn the_answer_can_be_typed(drill: Drill) -> Bool {
  require drill.awaits_mark()
  claim result

  var after = copy drill
  typed = drill.question.day.time(drill.question.answer())
  proof every_mark_can_be_typed(drill.question, drill.question.answer())
  after.answer(drill.question.read_mark(typed) else return false)
  after.attempt?.is_right() == true and after.right == drill.right + 1
}

// Deals the next day. After a slip, that's a day on which the same slip matters.
pub fn Drill.next_day(edit self, seed: Int) {
  claim @question.rules == old @question.rules and @progress == old @progress
  claim has_fresh_day(old self, self)

  // If a day can be built for a slip that she may have made, it's one of those.
  claim if old @attempt is some(attempt)
      and attempt.verdict().suspects().any(slip => can_practice(@question.rules, slip.skill())) {
    attempt.verdict().suspects().any(slip => @reason == :after_slip(slip.skill()))
  }

  suspects = @attempt.map(attempt => attempt.verdict().suspects()) else []
  (question, reason) = dealer.next(@question.rules, @progress, suspects, seed)
  @show(question, reason)
}

// Deals a day for a skill that the trainee has picked, if the rules allow one.
pub fn Drill.practice(edit self, skill: Skill, seed: Int) {
  claim @question.rules == old @question.rules and @progress == old @progress
  claim (has_fresh_day(old self, self) and @reason == :chosen(skill))
    or (not can_practice(@question.rules, skill) and identical(self, old self))

  question = dealer.chosen(@question.rules, @progress, skill, seed) else return
  @show(question, :chosen(skill))
}

// Puts a day that she has typed in place of the one on show, unless it's refused.
pub fn Drill.enter(edit self, form: DayForm) fails Refusal {
  claim succeeds == (form.question(old @question.rules) succeeds)
  claim if fails { identical(self, old self) }
  claim if succeeds {
    @question == form.question(old @question.rules)
      and @reason == :entered
      and @awaits_mark()
      and @last_entered == form
  }

  claim @question.rules == old @question.rules and @progress == old @progress

  @show(form.question(@question.rules), :entered)
  @last_entered = form
}

// The rest to try, once the answer is on show and the leg is too long by it.
pub fn Drill.rest_to_try(self) -> RestLength? {
  spec is_on_show = @attempt is not none or @is_answer_shown
  spec is_too_long = @question.day.now() + @question.day.leg.minutes > @question.answer()
  claim (result is not none)
    == (is_on_show and is_too_long and not book.ends_in_break(@question.rules, @question.day.spans))
  claim if result is not none { result == rest.shortest(@question) }

  if @awaits_mark() or @question.leg_fits(@question.answer()) { return none }
  rest.shortest(@question)
}

// Asks the day again after that rest, if nothing forbids it. She made the new day herself, so it
// counts as entered.
pub fn Drill.rest_first(edit self) {
  claim if (old self).rest_to_try() is some(minutes)
      and rest.after(old @question, minutes) returns rested {
    @question == rested and @reason == :entered and @awaits_mark()
  } else {
    identical(self, old self)
  }

  claim @question.rules == old @question.rules and @progress == old @progress

  // A rested day ends in a break, and never passes for a dealt one, which could improve a skill.
  claim identical(self, old self)
    or (@is_entered() and book.ends_in_break(@question.rules, @question.day.spans))

  minutes = @rest_to_try() else return
  rested = rest.after(@question, minutes) catch _ { return }
  @show(rested, :entered)
}

// Puts new rules in force, with a day that obeys them.
pub fn Drill.change_rules(edit self, rules: Rules, seed: Int) {
  claim @question.rules == rules
  claim if rules == old @question.rules {
    identical(self, old self)
  } else {
    has_fresh_day(old self, self)
  }

  if rules == @question.rules { return }
  @progress.follow_change(@question.rules, rules)
  (question, reason) = dealer.next(rules, @progress, [], seed)
  @show(question, reason)
}

// Forgets the skills, the logbook and the last day that was entered, and keeps the rules.
pub fn Drill.start_over(edit self, seed: Int) {
  claim @question.rules == old @question.rules and @awaits_mark()
  claim @logbook.is_empty() and @answered == 0 and @right == 0
  claim @last_entered is none and @reason != :entered
  claim every skill: Skill { @progress.record(skill) == Record {} }

  rules = @question.rules
  self = Drill()
  @change_rules(rules, seed)
}

// Whether a day that suits its reason is waiting for a mark, with the score and the logbook kept.
spec fn has_fresh_day(before: Drill, after: Drill) -> Bool {
  after.awaits_mark()
    and dealer.suits(after.question, after.reason, after.progress)
    and after.logbook == before.logbook
    and after.answered == before.answered
    and after.right == before.right
}

fn Drill.show(edit self, take question: Question, reason: Reason) {
  self = Drill { ..self, question, reason, attempt: none, is_answer_shown: false }
}
