// What a mark says about the trainee's reckoning.
import ./book
import ./counters { SpanLength }
import ./question { Question }
import ./rules { Limit, Rules }
import ./skills { Skill, skill_for }
import ./slips { Slip }

pub type Verdict =
  | right
  // Every slip that leads to the marked minute is about the same skill, and this is the first.
  | slipped(Slip)
  // Slips about different skills lead there, so none of them can be blamed.
  | unclear(List<Slip>)
  | unexplained

pub fn judge(question: Question, mark: Int) -> Verdict {
  claim never panics except ["deep recursion"]
  claim (result is :right) == (mark == question.answer())

  // Nobody is blamed for a slip unless it leads to her very minute, and no other skill's slip does.
  claim if result is :slipped(slip) {
    slip.mark(question) == mark and every other in slips.that_matter(question) {
      other.mark(question) != mark or other.skill() == slip.skill()
    }
  }

  claim if result is :unexplained {
    every slip in slips.that_matter(question) { slip.mark(question) != mark }
  }

  // Whatever is named is a slip that matters on this day, and leads to her minute.
  claim every slip in result.suspects() {
    slips.that_matter(question).has(slip) and slip.mark(question) == mark
  }

  // The skill of every slip that leads there is named.
  claim every slip in slips.that_matter(question) {
    slip.mark(question) != mark or names(result, slip.skill())
  }

  // A mark is only called unclear if slips about two skills lead there, and all are then named.
  claim if result is :unclear(suspects) {
    (any one in suspects {
      any other in suspects { one.skill() != other.skill() }
    })
      and every slip in slips.that_matter(question) {
        slip.mark(question) != mark or suspects.has(slip)
      }
  }

  if mark == question.answer() { return :right }
  suspects = slips.that_matter(question).filter(slip => slip.mark(question) == mark)
  first = suspects.first() else return :unexplained
  if suspects.all(slip => slip.skill() == first.skill()) {
    :slipped(first)
  } else {
    :unclear(suspects)
  }
}

pub fn Verdict.blamed(self) -> Slip? {
  if self is :slipped(slip) { slip } else { none }
}

// The slips that may have been made.
pub fn Verdict.suspects(self) -> List<Slip> {
  match self {
    :slipped(slip) => [slip]
    :unclear(suspects) => suspects
    :right | :unexplained => []
  }
}

// The skills without which this day would be got wrong. Only these gain from a right answer.
pub fn skills_tested(question: Question) -> List<Skill> {
  claim never panics except ["deep recursion"]
  claim every skill: Skill {
    result.has(skill) == any slip in slips.that_matter(question) { slip.skill() == skill }
  }

  claim result.all_distinct(skill => skill)

  traps = slips.that_matter(question)
  Skill.all.filter(skill => traps.any(slip => slip.skill() == skill))
}

// Whether someone who lacks this skill would mark a wrong minute, which no other skill explains.
pub fn exposes(question: Question, skill: Skill) -> Bool {
  claim never panics except ["deep recursion"]
  claim if result {
    any slip in slips.that_matter(question) {
      slip.skill() == skill and slip.mark(question) != question.answer()
    }
  }

  // That's just when the day tests the skill, and no other skill's slip shares a minute with its
  // own.
  claim result
    == (skills_tested(question).has(skill) and every own in slips.that_matter(question) {
      every other in slips.that_matter(question) {
        own.skill() != skill or other.skill() == skill or own.mark(question) != other.mark(question)
      }
    })

  traps = slips.that_matter(question)
  own_marks = traps.filter(slip => slip.skill() == skill).map(slip => slip.mark(question))
  prove every own in traps { own.skill() != skill or own_marks.has(own.mark(question)) }
  prove every mark in own_marks {
    any own in traps { own.skill() == skill and own.mark(question) == mark }
  }

  not own_marks.is_empty()
    and traps.all(slip => slip.skill() == skill or not own_marks.has(slip.mark(question)))
}

// The pause that she's blamed for crediting. If crediting any of several leads to her minute, it's
// the longest, since she may well know that the others are too short.
pub fn blamed_pause(question: Question, mark: Int) -> SpanLength? {
  claim (result is not none) == (judge(question, mark).blamed()?.skill() == :short_pauses)
  claim if result is some(longest) {
    (any slip in slips.that_matter(question) {
      slip.mark(question) == mark and slip.pause_length(question) == longest
    })
      and every slip in slips.that_matter(question) {
        slip.mark(question) != mark or (slip.pause_length(question) else 0) <= longest
      }
  }

  if judge(question, mark).blamed()?.skill() != :short_pauses { return none }
  suspects = slips.that_matter(question).filter(slip => slip.mark(question) == mark)
  suspects.filter_map(slip => slip.pause_length(question)).max()
}

// Whether crediting a pause of at least this many minutes gives a wrong minute.
pub fn turns_on_pause(question: Question, minutes: SpanLength) -> Bool {
  claim result == any index, span in question.day.spans {
    slips.can_be_made(question, :credited_pause(index))
      and span.minutes >= minutes
      and Slip.credited_pause(index).mark(question) != question.answer()
  }

  slips.that_matter(question)
    .any(slip => slip.pause_length(question) is some(length) and length >= minutes)
}

// On a day that exposes a skill, whoever makes one of its slips is told so.
pub proof fn an_exposed_slip_is_blamed(question: Question, slip: Slip) {
  require slips.that_matter(question).has(slip) and exposes(question, slip.skill())
  claim if slip.mark(question) returns mark and judge(question, mark) returns verdict {
    verdict.blamed()?.skill() == slip.skill()
  }
}

// The brief names three habits, and none of them passes unnoticed on a day when it gives a wrong
// minute. These say when that is without looking at the list of slips.

// She credits a pause since the last break, when there's been driving for it to clear.
pub proof fn crediting_a_short_pause_is_noticed(question: Question, index: Int) {
  spec spans = question.day.spans

  require spans.size - book.since_break(question.rules, spans).size <= index < spans.size
  require spans[index].activity == :pause
  require book.driven(spans[index + 1..]) < book.count(question.rules, spans, :wheel)
  require question.first_limits() == [:wheel]

  claim if Slip.credited_pause(index).mark(question) returns mark
      and judge(question, mark) returns verdict {
    question.can_mark(mark) and names(verdict, :short_pauses)
  }

  slip = Slip.credited_pause(index)
  prove slips.can_be_made(question, slip)
  book.adds_after_last_break(question.rules, spans, index + 1)
  prove every limit: Limit {
    if slips.believed_deadline(question, slip, limit) is some(deadline) {
      deadline > question.answer()
    }
  } by {
    book.counts_ahead(question.rules, spans, limit, question.answer())
    book.counts_ahead(question.rules, spans, :wheel, question.answer())
    prove slips.believed_count(question, slip, limit) <= book.count(question.rules, spans, limit)
  }

  prove question.answer() < slip.mark(question)
  prove slips.that_matter(question).has(slip)
}

// She forgets a split break, which was the last break and cleared some driving.
pub proof fn forgetting_a_split_is_noticed(question: Question, index: Int) {
  spec spans = question.day.spans

  require 0 <= index == spans.size - book.since_break(question.rules, spans).size - 1
  require question.credits()[index] == :second_part
  require book.count(Rules { ..question.rules, split: none }, spans, :wheel)
    > book.count(question.rules, spans, :wheel)
  require question.first_limits().has(:wheel)

  claim if Slip.missed_split(index).mark(question) returns mark
      and judge(question, mark) returns verdict {
    question.can_mark(mark) and names(verdict, :split_breaks)
  }

  slip = Slip.missed_split(index)
  prove slips.can_be_made(question, slip)
  book.counts_ahead(question.rules, spans, :wheel, question.answer())
  prove slips.believed_deadline(question, slip, :wheel) is some(deadline)
    and deadline < question.answer()
  prove slip.mark(question) < question.answer()
  prove slips.that_matter(question).has(slip)
}

// She marks the stopping time of one limit, when another comes first.
pub proof fn watching_one_limit_is_noticed(
  question: Question,
  watched: Limit,
  missed: Limit,
  mark: Int,
) {
  require question.deadline(watched) == mark
  require question.first_limits().has(missed) and not question.first_limits().has(watched)
  claim question.can_mark(mark)
  claim if judge(question, mark) returns verdict { names(verdict, skill_for(missed)) }

  slip = Slip.overlooked(missed, watched)
  prove slips.can_be_made(question, slip)
  prove slip.mark(question) == mark
  prove slips.that_matter(question).has(slip)
}

spec fn names(verdict: Verdict, skill: Skill) -> Bool {
  any slip in verdict.suspects() { slip.skill() == skill }
}
