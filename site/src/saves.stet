// The drill as it's written in the browser's storage. An earlier save is brought up to date as it's
// read, so no other file meets one.
//
// The earlier saves are those in the layouts saved/0001 to 0004, which have no runs, and 0001 to
// 0005, which have no pause. A tab of one of those builds still writes them, if it's left open.
part of drill

import json { Json }
import ./counters { SpanLength }
import ./skills { Run }
import ./verdict { blamed_pause }

// These names are in people's browsers, so they stay as they are whatever a Drill calls its fields.
pub data Save is Json {
  question: Question,
  reason: Reason = :no_skill,
  attempt: Attempt? = none,
  is_answer_shown: Bool = false,
  progress: SavedProgress = SavedProgress {},
  log: List<Attempt> = [],
  answered: Size = 0,
  right: Size = 0,
  last_entered: DayForm? = none,
  longest_pause: SpanLength? = none,
}
  where (attempt is none or attempt?.question == question)
    and (not is_answer_shown or (reason == :entered and attempt is none))

pub data SavedProgress is Json { records: Map<Skill, SavedRecord> = Map() }
pub data SavedRecord is Json { results: List<Bool> = [], run: Run? = none }

pub fn Save.new(drill: Drill) -> Save {
  Save {
    question: drill.question,
    reason: drill.reason,
    attempt: drill.attempt,
    is_answer_shown: drill.is_answer_shown,
    progress: SavedProgress(drill.progress),
    log: drill.logbook,
    answered: drill.answered,
    right: drill.right,
    last_entered: drill.last_entered,
    longest_pause: drill.progress.pause_to_drill,
  }
}

pub fn Save.drill(self) -> Drill {
  Drill {
    question: @question,
    reason: @reason,
    attempt: @attempt,
    is_answer_shown: @is_answer_shown,
    progress: @restored_progress(),
    logbook: @log,
    answered: @answered,
    right: @right,
    last_entered: @last_entered,
  }
}

// Every change to the drill goes through a Save, and loses nothing on the way.
pub proof fn a_save_gives_back_its_drill(drill: Drill) {
  claim if Save(drill).drill() returns back {
    back == Drill { ..drill, progress: back.progress }
      and (every skill: Skill { back.progress.record(skill) == drill.progress.record(skill) })
      and (drill.progress.pause_to_drill is none
        or back.progress.pause_to_drill == drill.progress.pause_to_drill)
  }
}

// A save in the layout saved/0006 may still hold a pause after short pauses turned solid or were
// reset, so the pause is only read while they're shaky.
fn Save.restored_progress(self) -> Progress {
  var progress = @progress.without_pause()
  short_pauses = progress.record(:short_pauses)
  if short_pauses.standing() != :shaky { return progress }
  pause = @longest_pause else pause_in_logbook(@log, short_pauses.results)
  if pause is some(minutes) { progress.note_pause(minutes) }
  progress
}

fn SavedProgress.new(progress: Progress) -> SavedProgress {
  claim every skill: Skill {
    result.records.get(skill) == progress.records.get(skill).map(record => SavedRecord(record))
  }

  SavedProgress {
    records: Map.of(progress.records.keys(), skill => (skill, SavedRecord(progress.record(skill)))),
  }
}

fn SavedProgress.without_pause(self) -> Progress {
  claim result.pause_to_drill is none
  claim every skill: Skill {
    result.records.get(skill) == @records.get(skill).map(saved => saved.record())
  }

  Progress(records: Map.of(@records.keys(), skill => (skill, @records[skill].record())))
}

fn SavedRecord.new(record: Record) -> SavedRecord {
  SavedRecord { results: record.results, run: record.run }
}

// A record that was saved with no run takes it from its results, and stands where it did then.
fn SavedRecord.record(self) -> Record {
  spec size = @results.size
  claim result.results == @results
  claim if @run is some(run) {
    result.run == run
  } else {
    (result.standing() == :solid) == (size >= 3 and every i in size - 3..size { @results[i] })
      and (result.standing() == :shaky) == any i in max(0, size - 3)..size { not @results[i] }
  }

  if @run is some(run) { return Record { results: @results, run } }
  last_slip = @results.find_last_where(is_right => not is_right)
  run = Run { length: @results.size - (last_slip else -1) - 1, follows_slip: last_slip is not none }
  Record { results: @results, run }
}

// A save with no pause may still have the slips in its logbook, which are the last ones there.
fn pause_in_logbook(logbook: [Attempt], results: [Bool]) -> SpanLength? {
  pauses = logbook.filter_map(attempt => blamed_pause(attempt.question, attempt.mark))
  pauses[max(0, pauses.size - slips_since_solid(results))..].max()
}

fn slips_since_solid(results: [Bool]) -> Int {
  var count = 0, in_a_row = 0
  for is_right in results {
    in_a_row = if is_right { in_a_row + 1 } else { 0 }
    if not is_right { count += 1 }
    if in_a_row >= skills.passes_for_solid { count = 0 }
  }

  count
}
