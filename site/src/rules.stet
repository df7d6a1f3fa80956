// The depot's rules. Every length is in minutes.
import json { Json }

// The four limits. Each has a counter, and driving must stop when one of them gets to its limit.
pub table Limit | title: Str      | counts: Str                       | is_cleared_by_break: Bool {
  wheel         | "Wheel time"    | "driving since a break"           | true
  work          | "Work time"     | "driving + loading since a break" | true
  daily         | "Daily driving" | "driving in the whole day"        | false
  shift         | "Shift length"  | "all time since clock-in"         | false
}

// Such as "wheel time and work time", for the middle of a sentence.
pub fn limit_names(limits: [Limit]) -> Text {
  limits.map(limit => limit.title.lower_ascii()).join(" and ")
}

// What can be edited: the four limits, and the two ways to take a break.
pub type Rule = wheel | work | daily | shift | full_break | split

// These ranges keep both a day's strip and the minutes that can be marked under 24 hours, so that a
// clock time names just one minute of either.
pub type WheelLimit = Int where 60 <= it <= 8 * 60
pub type LongLimit = Int where 60 <= it <= 16 * 60
pub type BreakLength = Int where 10 <= it <= 120
pub type PartLength = Int where 5 <= it < 120

// A break in two pauses, which have to come in this order.
pub data Split is Json { first: PartLength, second: PartLength }

// A rule that is none is switched off. Wheel time is always on, so every day has an answer.
pub data Rules is Json {
  wheel: WheelLimit,
  work: LongLimit?,
  daily: LongLimit?,
  shift: LongLimit?,
  full_break: BreakLength,
  split: Split?,
} where fits_under(split, full_break)

// A part that was as long as a full break would be a break by itself.
pub fn fits_under(split: Split?, full_break: Int) -> Bool {
  parts = split else return true
  parts.first < full_break and parts.second < full_break
}

// The starting rules. They're made up for practice, and aren't the law anywhere.
pub const invented = Rules {
  wheel: 4 * 60,
  work: 5 * 60 + 15,
  daily: 8 * 60 + 30,
  shift: 12 * 60,
  full_break: 40,
  split: Split { first: 15, second: 25 },
}

// The most that a limit allows, or none if it's switched off.
pub fn Rules.allowance(self, limit: Limit) -> Int? {
  match limit {
    :wheel => @wheel
    :work => try @work
    :daily => try @daily
    :shift => try @shift
  }
}

// The limits that are switched on, which are the ones that the page displays.
pub fn Rules.limits(self) -> List<Limit> {
  claim every limit: Limit { result.has(limit) == (@allowance(limit) is not none) }

  Limit.all.filter(limit => @allowance(limit) is not none)
}

pub fn Rules.differs(self, other: Rules, rule: Rule) -> Bool {
  match rule {
    :wheel => @wheel != other.wheel
    :work => @work != other.work
    :daily => @daily != other.daily
    :shift => @shift != other.shift
    :full_break => @full_break != other.full_break
    :split => @split != other.split
  }
}

// No change to the rules can go unnoticed.
pub proof fn every_change_is_to_a_rule(before: Rules, after: Rules) {
  claim (before != after) == any rule: Rule { before.differs(after, rule) }
}
