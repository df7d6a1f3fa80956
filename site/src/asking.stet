// A day before it's answered, when the counters are hidden.
import ./chart { percent }
import ./clock
import ./headline
import ./labels { Labels, lay_out, usual_strip_width }
import ./question { Question }
import ./rules { limit_names }
import ./strip { DayList, Pin, Strip }

pub view Asking(question: Question, number: Int, is_entered: Bool, on.answer: Int, on.show_answer) {
  // The strip writes its marks into the field, so the two always agree.
  var typed = ""
  var has_tried = false
  live mark = question.read_mark(@typed)
  var strip_width = usual_strip_width
  live labels = lay_out(question, @strip_width, @mark, false)

  fn set_mark(minute: Int?) {
    @typed = minute.map(it => question.day.time(it)) else ""
    @has_tried = false
  }

  // A mark stops at the end of the strip, unless it was typed past there.
  fn nudge(minutes: Int) {
    now = question.day.now()
    from = @mark else now
    last = if from > question.horizon() { question.last_mark() } else { question.horizon() }
    set_mark((from + minutes).clamp(now, last))
  }

  fn check() {
    @has_tried = true
    if @mark is some(minute) { on.answer(minute) }
  }

  day = question.day
  cleared = question.rules.limits().filter(limit => limit.is_cleared_by_break)

  <header class="lead">
    <div>
      <p class="eyebrow">
        "Day {number}" if is_entered { " · Entered" }
      </p>
      <h2 id={headline.id} tabindex="-1">"When must {day.driver} stop?"</h2>
      <p class="brief">
        "{day.driver} clocked in at {day.time(0)}. It's {day.time(day.now())} now, and a leg of {clock.length(day.leg.minutes)} to {day.leg.to} is waiting. "
        "If {day.driver} sets off now and keeps driving, at what minute is the first limit reached? A break clears only {limit_names(cleared)}."
      </p>
    </div>
  </header>
  <Strip question={question} labels={@labels} strip_width={edit @strip_width}>
    <Marker
      question={question}
      labels={@labels}
      mark={@mark}
      on.mark={set_mark(value)}
      on.nudge={nudge(value)}
      on.confirm={check()}
    />
    if @mark is some(minute) {
      <Pin class="yours" question={question} labels={@labels} subject={:mark} minute={minute}/>
    }
  </Strip>
  <form class="answer" on.submit={check()}>
    <label for="mark">"Must stop at"</label>
    <div class="dial">
      <Nudge minutes={-5} on.nudge={nudge(value)}/>
      <Nudge minutes={-1} on.nudge={nudge(value)}/>
      <input
        id="mark"
        inputmode="numeric"
        autocomplete="off"
        placeholder="hh:mm"
        aria-describedby="call"
        value={edit @typed}
      />
      <Nudge minutes={1} on.nudge={nudge(value)}/>
      <Nudge minutes={5} on.nudge={nudge(value)}/>
    </div>
    <p id="call" role="status" class.danger={@has_tried and @mark is none}>
      if @mark is some(minute) {
        {call(question, minute)}
      } else {
        "Mark the strip, or type a time from {day.time(day.now())} to {day.time(question.last_mark())}."
      }
    </p>
    <button class="primary">"Check and show counters"</button>
    if is_entered {
      <button type="button" class="just-show" on.click={on.show_answer()}>
        "Just show the answer"
      </button>
    }
  </form>
  <DayList question={question} is_open={@labels.is_crowded}/>
}

// What a mark means for the leg, whether or not it's right.
fn call(question: Question, mark: Int) -> Text {
  decision = if question.leg_fits(mark) { "you'd give out" } else { "you'd hold back" }
  "That's {clock.length(mark - question.day.now())} more driving, so {decision} the leg to {question.day.leg.to}."
}

view Nudge(minutes: Int, on.nudge: Int) {
  (sign, direction) = if minutes < 0 { ("−", "earlier") } else { ("+", "later") }

  <button
    type="button"
    aria-label="{minutes.abs().with_noun("minute", "minutes")} {direction}"
    on.click={on.nudge(minutes)}
  >
    "{sign}{minutes.abs()}"
  </button>
}

// The part of the strip that's still to come, which takes a mark from the pointer or the keys.
view Marker(
  question: Question,
  labels: Labels,
  mark: Int?,
  on.mark: Int?,
  on.nudge: Int,
  on.confirm,
) {
  var is_dragging = false

  // If a finger turns out to be scrolling the page, this mark is put back.
  var mark_before: Int? = none

  fn mark_at(event: PointerEvent) { on.mark(chart.minute_ahead(question, event.x / event.width)) }

  fn start_drag(event: PointerEvent) {
    if event.button != 0 { return }
    @mark_before = mark
    @is_dragging = true
    mark_at(event)
  }

  fn cancel_drag() {
    if @is_dragging { on.mark(@mark_before) }
    @is_dragging = false
  }

  fn press(event: KeyEvent) {
    step = if event.shift { 1 } else { 5 }
    match event.key {
      "ArrowLeft" | "ArrowDown" => on.nudge(-step)
      "ArrowRight" | "ArrowUp" => on.nudge(step)
      "PageDown" => on.nudge(-30)
      "PageUp" => on.nudge(30)
      "Home" => on.mark(question.day.now())
      "End" => on.mark(question.horizon())
      "Enter" => on.confirm()
      else => return
    }

    event.prevent_default()
  }

  now = question.day.now()

  <div
    class="marker"
    role="slider"
    tabindex="0"
    aria-label="Mark on the strip"
    aria-valuemin={now}
    aria-valuemax={max(question.horizon(), mark else now)}
    aria-valuenow={mark else now}
    aria-valuetext={mark.map(minute => question.day.time(minute)) else "No mark yet"}
    style.left="{percent(question, now)}%"
    on.pointerdown={start_drag(event)}
    on.pointermove={if @is_dragging { mark_at(event) }}
    on.pointerup={@is_dragging = false}
    on.pointercancel={cancel_drag()}
    on.keydown={press(event)}
  >
    if mark is none {
      is_short = not labels.has_room_for_hint(question)
      indent = labels.percent(labels.history_end(question)) - percent(question, now)
      <span class.upright={is_short} style.--indent={indent}>
        "Click or drag" if not is_short { " here to mark the minute" }
      </span>
    }
  </div>
}
