// A day that has been marked.
import json { Json }
import ./question { Question }
import ./verdict { Verdict, judge }

pub data Attempt is Json { number: Size, question: Question, mark: Int, is_entered: Bool = false }
  where question.can_mark(mark)

pub fn Attempt.verdict(self) -> Verdict { judge(@question, @mark) }
pub fn Attempt.is_right(self) -> Bool { @mark == @question.answer() }
