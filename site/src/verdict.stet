// What a mark says about the trainee's reckoning.
import ./question { Question }
import ./skills { Skill }
import ./slips { Slip }

pub type Verdict =
  | right
  // Every slip that leads to the marked minute is about the same skill, and this is the first.
  | slipped(Slip)
  // Slips about different skills lead there, so none of them can be blamed.
  | unclear(List<Slip>)
  | unexplained

pub fn judge(question: Question, mark: Int) -> Verdict {
  claim (result is :right) == (mark == question.answer())

  // Nobody is blamed for a slip unless it leads to her very minute, and no other skill's slip does.
  claim if result is :slipped(slip) {
    slip.mark(question) == mark and every other in slips.that_matter(question) {
      other.mark(question) != mark or other.skill() == slip.skill()
    }
  }

  claim if result is :unexplained {
    every slip in slips.that_matter(question) { slip.mark(question) != mark }
  }

  if mark == question.answer() { return :right }
  suspects = slips.that_matter(question).filter(slip => slip.mark(question) == mark)
  first = suspects.first() else return :unexplained
  if suspects.all(slip => slip.skill() == first.skill()) {
    :slipped(first)
  } else {
    :unclear(suspects)
  }
}

pub fn Verdict.blamed(self) -> Slip? {
  if self is :slipped(slip) { slip } else { none }
}

// The slips that may have been made.
pub fn Verdict.suspects(self) -> List<Slip> {
  match self {
    :slipped(slip) => [slip]
    :unclear(suspects) => suspects
    :right | :unexplained => []
  }
}

// The skills without which this day would be got wrong. Only these gain from a right answer.
pub fn skills_tested(question: Question) -> List<Skill> {
  traps = slips.that_matter(question)
  Skill.all.filter(skill => traps.any(slip => slip.skill() == skill))
}

// Whether someone who lacks this skill would mark a wrong minute, which no other skill explains.
pub fn exposes(question: Question, skill: Skill) -> Bool {
  claim if result {
    any slip in slips.that_matter(question) {
      slip.skill() == skill and slip.mark(question) != question.answer()
    }
  }

  traps = slips.that_matter(question)
  own_marks = traps.filter(slip => slip.skill() == skill).map(slip => slip.mark(question))
  not own_marks.is_empty()
    and traps.all(slip => slip.skill() == skill or not own_marks.has(slip.mark(question)))
}
