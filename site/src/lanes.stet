// The running counters, which appear beneath the strip once a day is answered.
import ./chart { Corner, percent }
import ./clock { length }
import ./question { Question }
import ./rules { Limit }
import ./slips { Slip }

pub view Lanes(question: Question, mark: Int?, suspects: List<Slip>) {
  // The minute under the pointer or the slider, at which every lane shows its count.
  var probe: Int? = none

  <ul class="lanes" aria-label="Running counters">
    for limit in question.rules.limits() {
      <Lane question={question} mark={mark} limit={limit} suspects={suspects} probe={edit @probe}/>
    }
  </ul>
  <Scrubber question={question} probe={edit @probe}/>
  <p class="key" aria-hidden="true">
    <span class="key-count">"The true count"</span>
    <span class="key-limit">"Its limit"</span>
    if suspects.any(slip => slip is not :overlooked(_, _)) {
      <span class="key-yours">"The count that gives your minute"</span>
    }
    <span>"Point at a counter, or move the slider, to read it at any minute."</span>
  </p>
}

// Does for the keys and a screen reader what pointing at a lane does.
view Scrubber(question: Question, edit probe: Int?) {
  minute = @probe else question.day.now()
  counters = question.counters_at(minute)
  counts = question.rules.limits().map(limit => "{limit.title} {length(counters.count(limit))}")

  <label class="scrubber">
    "Read them at"
    <input
      type="range"
      min="0"
      max={question.horizon()}
      aria-valuetext="{question.day.time(minute)}: {counts.join(", ")}"
      value={minute}
      on.input={@probe = value}
    />
  </label>
}

view Lane(question: Question, mark: Int?, limit: Limit, suspects: List<Slip>, edit probe: Int?) {
  fn probe_at(event: PointerEvent) {
    horizon = question.horizon()
    @probe = (event.x / event.width * F64(horizon)).round().to_int_clamped(0, horizon)
  }

  most = question.rules.allowance(limit) else return
  deadline = question.deadline(limit) else return
  used = question.counters_now().count(limit)
  is_first = question.first_limits().has(limit)

  <li class="lane {limit.name}" class.first={is_first}>
    <div class="sums">
      <b>{limit.title}</b>
      <span class="used">"{length(used)} of {length(most)} used"</span>
      <span class="left">"{length(most - used)} left → {question.day.time(deadline)}"</span>
    </div>
    <div
      class="graph"
      aria-hidden="true"
      on.pointerdown={probe_at(event)}
      on.pointermove={probe_at(event)}
      on.pointerleave={if not event.touch { @probe = none }}
    >
      <Lines
        question={question}
        limit={limit}
        most={most}
        until={min(deadline, question.horizon())}
        suspects={suspects}
      />
      <div class="pin" style.left="{percent(question, question.day.now())}%"></div>
      if mark is some(minute) and minute <= question.horizon() {
        <div class="pin yours" style.left="{percent(question, minute)}%"></div>
      }
      <div class="pin stop" style.left="{percent(question, question.answer())}%"></div>
      if deadline <= question.horizon() {
        <div class="reached" style.left="{percent(question, deadline)}%"></div>
      }
      <div class="tags">
        if is_first { <span class="tag stop">"Reached first"</span> }
        if suspects.any(slip => slip is :overlooked(_, watched) and watched == limit) {
          <span class="tag yours">"Gives your minute"</span>
        }
      </div>
      if @probe is some(minute) {
        <div
          class="probe"
          style.left="{percent(question, minute)}%"
          style.--slide="{percent(question, minute)}%"
        >
          <span>
            "{length(question.counters_at(minute).count(limit))} at {question.day.time(minute)}"
          </span>
        </div>
      }
    </div>
  </li>
}

// The units are minutes both ways, with a fifth more room above the limit.
view Lines(question: Question, limit: Limit, most: Int, until: Int, suspects: List<Slip>) {
  live answer = question.answer()
  live driven = chart.true_line(question, limit, 0, @answer)
  live beyond = chart.true_line(question, limit, @answer, until)
  live believed = suspects.map(slip => chart.believed_line(question, limit, slip))

  top = F64(most) * 1.2

  <svg viewBox="0 {-top} {question.horizon()} {top}" preserveAspectRatio="none">
    <line class="ceiling" x1="0" x2={question.horizon()} y1={-most} y2={-most}/>
    <polygon class="area" points={points(@driven + [(@answer, 0)])}/>
    <polyline class="count" points={points(@driven)}/>
    <polyline class="beyond" points={points(@beyond)}/>
    for i, line in @believed key i {
      if not line.is_empty() { <polyline class="believed" points={points(line)}/> }
    }
  </svg>
}

// In SVG, up is negative.
fn points(line: [Corner]) -> Text { line.map(((minute, count)) => "{minute},{-count}").join(" ") }
