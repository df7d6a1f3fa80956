// A day once it's answered: the verdict, the strip, and the counters that were hidden.
import icons { Icon }
import ./attempt { Attempt }
import ./chart { percent }
import ./explain
import ./headline
import ./labels { Labels, lay_out, usual_strip_width }
import ./lanes { Lanes }
import ./question { Question }
import ./slips { Slip }
import ./strip { Lettering, DayList, Pin, Strip }

// `children` are the buttons that go beside the headline.
pub view Review(attempt: Attempt, note: Text?, headline_id: HtmlName, children: view()) {
  question = attempt.question

  <header class="lead">
    <div>
      <p class="eyebrow">
        "Day {attempt.number}" if note is some(words) { " · {words}" }
      </p>
      <h2 id={headline_id} tabindex="-1" class={if attempt.is_right() { "right" } else { "wrong" }}>
        <Icon name={if attempt.is_right() { icons.circle_check } else { icons.octagon_x }}/>
        {explain.headline(attempt)}
      </h2>
      <p class="brief">"{explain.first_limit(question)} {explain.leg(question, attempt.mark)}"</p>
    </div>
    children()
  </header>
  <Diagnosis attempt={attempt}/>
  <Workings question={question} mark={attempt.mark} suspects={attempt.verdict().suspects()}/>
}

// An entered day whose answer she asked for, without marking it.
pub view JustTheAnswer(question: Question, children: view()) {
  <header class="lead">
    <div>
      <p class="eyebrow">"Entered · Not scored"</p>
      <h2 id={headline.id} tabindex="-1">"{explain.must_stop(question)}."</h2>
      <p class="brief">
        "{explain.first_limit(question)} {explain.leg(question, question.answer())}"
      </p>
    </div>
    children()
  </header>
  <Workings question={question} mark={none} suspects={[]}/>
}

view Workings(question: Question, mark: Int?, suspects: List<Slip>) {
  var strip_width = usual_strip_width
  live labels = lay_out(question, @strip_width, mark, true)

  <Strip question={question} labels={@labels} strip_width={edit @strip_width}>
    for i, slip in suspects key i {
      if slip.span() is some(index) { <Misread question={question} index={index}/> }
    }
    <Credits question={question} labels={@labels}/>
    if mark is some(minute) {
      <Pin class="yours" question={question} labels={@labels} subject={:mark} minute={minute}/>
    }
    <Pin
      class="stop"
      question={question}
      labels={@labels}
      subject={:stop}
      minute={question.answer()}
    />
  </Strip>
  <Lanes question={question} mark={mark} suspects={suspects}/>
  <DayList question={question} is_open={@labels.is_crowded} shows_credits/>
}

view Diagnosis(attempt: Attempt) {
  if attempt.is_right() { return }

  verdict = attempt.verdict()

  <div class="diagnosis">
    match verdict {
      :unclear(_) => <p>
        <b>"{explain.finding(attempt)}. "</b>
        "None is held against you, and the next day checks one of them if the rules allow."
      </p>
      :unexplained => <p>
        <b>"{explain.finding(attempt)}. "</b>
        "It may have been the arithmetic, so no skill is marked down. Check your sums against the counters below."
      </p>
      else => {}
    }
    for i, slip in verdict.suspects() key i {
      <p><b>"{explain.slip_title(slip)}. "</b>{explain.slip_detail(attempt.question, slip)}</p>
    }
  </div>
}

// Says under each pause what it counted as.
view Credits(question: Question, labels: Labels) {
  for index, credit in question.credits() key index {
    <Lettering
      class="credit"
      class.cleared={credit.is_break}
      aria-hidden="true"
      labels={labels}
      subject={:caption(index)}
    />
  }
}

view Misread(question: Question, index: Int) {
  span = question.day.spans[index]

  <div
    class="misread {span.activity.name}"
    style.left="{percent(question, question.day.start_of(index))}%"
    style.width="{percent(question, span.minutes)}%"
  ></div>
}
