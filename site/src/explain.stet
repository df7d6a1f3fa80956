// Puts an answered day into words.
import ./attempt { Attempt }
import ./clock { length }
import ./day { longest_history }
import ./dealer { Reason }
import ./question { Question }
import ./rest { RestLength }
import ./rules { limit_names }
import ./slips { Slip }

pub fn headline(attempt: Attempt) -> Text {
  (stop, answer) = (must_stop(attempt.question), attempt.question.answer())
  if attempt.is_right() { return "Right. {stop}." }
  side = if answer < attempt.mark { "before" } else { "after" }
  "{stop}, {length((attempt.mark - answer).abs())} {side} your mark."
}

pub fn must_stop(question: Question) -> Text {
  "{question.day.driver} must stop at {question.day.time(question.answer())}"
}

pub fn first_limit(question: Question) -> Text {
  limits = question.first_limits()
  left = length(question.answer() - question.day.now())
  names = limit_names(limits)
  if limits.size > 1 {
    return "Several limits are reached together: {names}, each with {left} left."
  }

  "The first limit reached is {names}, with {left} left at {question.day.time(question.day.now())}."
}

// What would have come of dispatching by this mark.
pub fn leg(question: Question, mark: Int) -> Text {
  (driver, to) = (question.day.driver, question.day.leg.to)
  spare = question.answer() - question.day.now() - question.day.leg.minutes
  match (question.leg_fits(question.answer()), question.leg_fits(mark)) {
    (true, true) if spare == 0 => "The leg to {to} fits, to the minute."
    (true, true) => "The leg to {to} fits, with {length(spare)} to spare."
    (true, false) => "You'd have held back a leg to {to} that fits."
    (false, true) => "You'd have sent {driver} out, to be stranded {length(-spare)} short of {to}."
    (false, false) => "The leg to {to} is {length(-spare)} too long."
  }
}

// Why the day can't be asked again after this rest, or none if it can.
pub fn no_rest(question: Question, minutes: RestLength) -> Text? {
  _ = rest.after(question, minutes) catch obstacle {
    outcome: Text = match obstacle {
      :reaches_shift => "use up the shift"
      :too_long => "take the history over {length(longest_history)}"
    }

    return "Resting {length(minutes)} first would {outcome}."
  }

  none
}

// A few words for what the mark showed.
pub fn finding(attempt: Attempt) -> Text {
  match attempt.verdict() {
    :right => "Right"
    :slipped(slip) => slip_title(slip)
    :unclear(_) => "More than one slip fits"
    :unexplained => "No known slip fits"
  }
}

pub fn slip_title(slip: Slip) -> Text {
  match slip {
    :credited_pause(_) => "Credited a short pause"
    :credited_loading(_) => "Took loading for a break"
    :missed_split(_) => "Missed a split break"
    :stopped_shift_clock => "Left pauses out of the shift"
    :overlooked(_, watched) => "Watched only {watched.title.lower_ascii()}"
  }
}

pub fn slip_detail(question: Question, slip: Slip) -> Text {
  match slip {
    :credited_pause(index) => "Your minute follows if {span_name(question, index)} cleared the counters. {why_too_short(question, index)}"
    :credited_loading(index) => "Your minute follows if {span_name(question, index)} cleared the counters. Loading is work, however long it takes."
    :missed_split(index) => {
      first = question.credits()[..index].find_last_where(credit => credit == :first_part)
        else panic("a second part follows a first")
      "Your minute follows if split breaks don't count. But {span_name(question, first)} and {span_name(question, index)} together make a break."
    }
    :stopped_shift_clock => "Your minute follows if the shift stands still during pauses. It runs from clock-in at {question.day.time(0)}, and never stops."
    :overlooked(missed, watched) => "Your minute is when {watched.title.lower_ascii()} runs out, but {missed.title.lower_ascii()} runs out first. Work out what's left of every limit, and take the least."
  }
}

fn span_name(question: Question, index: Int) -> Text {
  span = question.day.spans[index]
  "the {length(span.minutes)} {span.activity.name} at {question.day.time(question.day.start_of(index))}"
}

fn why_too_short(question: Question, index: Int) -> Text {
  short =
    "It's {length(question.rules.full_break - question.day.spans[index].minutes)} short of a break"
  split = question.rules.split else return "{short}."
  if question.credits()[index] == :first_part { return "{short}, and only starts a split." }
  if question.counters_at(question.day.start_of(index)).has_first_part {
    "{short}, and the second part of a split needs {length(split.second)}."
  } else {
    "{short}, and too short even to start a split."
  }
}

pub fn reason(why: Reason) -> Text? {
  match why {
    :no_skill => none
    :after_slip(skill) => "Built to check {skill.title.lower_ascii()}, after your last answer"
    :chosen(skill) => "Built for {skill.title.lower_ascii()}, as you asked"
    :in_turn(skill) => "Built to test {skill.title.lower_ascii()}"
    :entered => "Entered"
  }
}
