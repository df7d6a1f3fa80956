// Builds a day on which a chosen skill matters. A sketch proposes, and the proved rules decide.
import random { Rng }
import ./aim { Aim }
import ./counters { Span, SpanLength }
import ./day { Day, Leg }
import ./question { Question, ask }
import ./rules { Rules, invented }
import ./sketch
import ./skills { Skill }
import ./slips
import ./verdict { turns_on_pause }

const sketches_tried = 200
const odd_sketches_tried = 1500
const variations_tried = 100
const days_compared = 12
const fewest_spans = 3

// In minutes from now.
const soonest_stop = 10

const drivers: List<Text> = [
  "Amara", "Bogdan", "Carmen", "Dev", "Elke", "Farid", "Greta", "Hollis", "Imani", "Jonas", "Keiko",
  "Luis", "Marta", "Nils", "Odile", "Pavel", "Rosa", "Tomas",
]

const depots: List<Text> = [
  "Alder Quay", "Brack Hill", "Cold Ash", "Dunmere", "Elm Cross", "Fenwick", "Gull Point", "Harlow",
  "Iron Gate", "Kiln Road", "Long Ford", "Marsh End",
]

// A day for this aim, with about `size` spans, or none if none was found.
pub fn build(rules: Rules, aim: Aim, size: Int, seed: Int) -> Question? {
  claim if result is some(question) { question.rules == rules and aim.is_met_by(question) }

  if is_switched_off(rules, aim.skill()) { return none }
  var rng = random.new(seed), found = List<Question>()
  for _ in 0..sketches_tried {
    if found.size >= days_compared { break }
    found.append(cuts(rules, sketch.spans(rules, edit rng), aim))
  }

  for _ in 0..odd_sketches_tried {
    if not found.is_empty() { break }
    found = cuts(rules, sketch.odd_spans(rules, edit rng), aim)
  }

  nearest = try found.min_by(cut => (cut.day.spans.size - size).abs())
  finished(nearest, rules, aim, edit rng)
}

// A search that finds nothing is slow, so it isn't begun where it's plain that there's nothing.
fn is_switched_off(rules: Rules, skill: Skill) -> Bool {
  match skill {
    :short_pauses | :loading => false
    :split_breaks => rules.split is none
    :wheel => rules.limits().size == 1
    :work => rules.work is none
    :daily => rules.daily is none
    :shift => rules.shift is none
  }
}

// Some rules leave a skill nothing to do, as when work time always runs out before wheel time.
// Whatever passes here can be dealt, since `deal` falls back on the same seed.
pub fn can_build(rules: Rules, aim: Aim) -> Bool { build(rules, aim, fewest_spans, 0) is not none }

pub fn can_practice(rules: Rules, skill: Skill) -> Bool { can_build(rules, :any_slip(skill)) }

// The compiler runs this search, so a builder that found nothing wouldn't get past the proof.
const buildable_at_start = Skill.all.filter(skill => can_practice(invented, skill))

pub proof fn every_skill_can_be_built_at_start(skill: Skill) { claim buildable_at_start.has(skill) }

pub fn deal(rules: Rules, aim: Aim, size: Int, seed: Int) -> Question? {
  claim if result is some(question) { question.rules == rules and aim.is_met_by(question) }
  claim (result is not none) == can_build(rules, aim)

  known = try build(rules, aim, fewest_spans, 0)
  if build(rules, aim, size, seed) is some(question) { return question }
  var rng = random.new(seed)
  finished(varied(known, aim, edit rng), rules, aim, edit rng) else known
}

// Another day for the same aim, so that one that's hard to find isn't answered from memory.
fn varied(known: Question, aim: Aim, edit rng: Rng) -> Question {
  var kept = copy known
  for _ in 0..variations_tried {
    spans = sketch.stretched(kept.day.spans, edit rng) else continue
    cut = ask(kept.rules, unstaffed(spans)) else continue
    if is_fair(cut, aim) { kept = cut }
  }

  kept
}

// The day as it's shown, checked once more.
fn finished(cut: Question, rules: Rules, aim: Aim, edit rng: Rng) -> Question? {
  question = try ask(rules, staffed(cut, edit rng))
  if aim.is_met_by(question) { question } else { none }
}

// A day that's too short to break any rules, for those under which no skill can be drilled.
pub fn plain(rules: Rules) -> Question {
  claim result.rules == rules

  spans = [Span { activity: :driving, minutes: 25 }, Span { activity: :loading, minutes: 20 }]
  ask(rules, unstaffed(spans)) else panic("every limit is at least an hour")
}

// The sketch, ended at each stop where the aim is met and there's some reckoning to do.
fn cuts(rules: Rules, spans: [Span], aim: Aim) -> List<Question> {
  var found = List<Question>()
  for count in fewest_spans..=spans.size {
    if spans[count - 1].activity == :driving { continue }
    cut = ask(rules, unstaffed(spans[..count])) else continue
    if not is_fair(cut, :any_slip(aim.skill())) { continue }
    found.push(match aim {
      :any_slip(_) => cut
      :pause_of(minutes) => with_pause_of(cut, minutes) else continue
    })
  }

  found
}

// A day that turns on too short a pause usually still does with a longer one in its place. That
// finds days where waiting for a sketch to have such a pause wouldn't.
fn with_pause_of(cut: Question, minutes: SpanLength) -> Question? {
  if turns_on_pause(cut, minutes) { return cut }
  for slip in slips.that_matter(cut) {
    :credited_pause(index) = slip else continue
    spans = sketch.resized(cut.day.spans, index, minutes) else continue
    longer = ask(cut.rules, unstaffed(spans)) else continue
    if is_fair(longer, :pause_of(minutes)) { return longer }
  }

  none
}

// A slip that made the history itself look illegal would warn her off it, and so go unseen.
// Where two limits tie, a right answer wouldn't show which of them she had watched.
fn is_fair(cut: Question, aim: Aim) -> Bool {
  now = cut.day.now()
  soonest_stop <= cut.answer() - now < cut.rules.wheel
    and aim.is_met_by(cut)
    and cut.first_limits().size == 1
    and slips.that_matter(cut).all(slip => slip.skill() != aim.skill() or slip.mark(cut) > now)
}

fn unstaffed(spans: [Span]) -> Day {
  Day { driver: drivers[0], clock_in: 6 * 60, spans, leg: Leg { to: depots[0], minutes: 30 } }
}

// Gives the day a driver, a clock-in time, and a leg that's as likely to fit as not.
fn staffed(cut: Question, edit rng: Rng) -> Day {
  left = cut.answer() - cut.day.now()
  minutes = if rng.below(2) == 0 {
    sketch.fives(max(left / 2, left - 60), left, edit rng)
  } else {
    sketch.fives(left + 1, min(left + 60, cut.rules.wheel), edit rng)
  }

  Day {
    driver: drivers[rng.below(drivers.size)],
    clock_in: 4 * 60 + 30 * rng.below(8),
    spans: cut.day.spans,
    leg: Leg { to: depots[rng.below(depots.size)], minutes },
  }
}
