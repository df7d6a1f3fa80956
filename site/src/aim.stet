// What a day is built to catch.
import ./counters { SpanLength }
import ./question { Question }
import ./skills { Skill }
import ./verdict { exposes, turns_on_pause }

pub type Aim =
  | any_slip(Skill)
  // Crediting a pause of at least this many minutes, which is a slip at short pauses.
  | pause_of(minutes: SpanLength)

pub fn Aim.skill(self) -> Skill {
  match self {
    :any_slip(skill) => skill
    :pause_of(_) => :short_pauses
  }
}

pub fn Aim.is_met_by(self, question: Question) -> Bool {
  match self {
    :any_slip(skill) => exposes(question, skill)
    :pause_of(minutes) => exposes(question, :short_pauses) and turns_on_pause(question, minutes)
  }
}
