// The duty strip, drawn like the grid in a driver's logbook, with a row for each activity.
import ./chart { percent }
import ./clock
import ./counters { Activity }
import ./question { Question }

// `children` are drawn over the strip, and place themselves across it by percentages.
pub view Strip(question: Question, children: view()) {
  day = question.day
  leg_shown = chart.leg_on_strip(question)

  <div class="strip">
    <div class="row-names" aria-hidden="true">
      for activity in Activity.all {
        <span class={activity.name}>{activity.title}</span>
      }
    </div>
    <div class="plot">
      <div class="drawing" aria-hidden="true">
        <div class="ahead" style.left="{percent(question, day.now())}%"></div>
        for minute in chart.hours(question) {
          <div class="hour" style.left="{percent(question, minute)}%">
            <span>{day.time(minute)[..2]}</span>
          </div>
        }
        for index in 0..day.spans.size {
          <Bar question={question} index={index}/>
        }
        <div
          class="bar leg"
          class.onward={leg_shown < day.leg.minutes}
          style.left="{percent(question, day.now())}%"
          style.width="{percent(question, leg_shown)}%"
        >
          <span>
            "{clock.short_length(day.leg.minutes)} leg" if leg_shown < day.leg.minutes { " →" }
          </span>
        </div>
      </div>
      <div class="pin now" style.left="{percent(question, day.now())}%">
        <span class="flag">"Now {day.time(day.now())}"</span>
      </div>
      children()
    </div>
  </div>
}

view Bar(question: Question, index: Int) {
  spans = question.day.spans
  span = spans.get(index) else return
  left = percent(question, question.day.start_of(index))

  // On a phone, every second label in a row goes under its bar, so that neighbors don't collide.
  is_second = spans[..index].count(earlier => earlier.activity == span.activity) % 2 == 1

  if index > 0 {
    (from, to) = (Int(spans[index - 1].activity), Int(span.activity))
    <div
      class="step"
      style.left="{left}%"
      style.--row={min(from, to)}
      style.--rows={(from - to).abs()}
    ></div>
  }
  <div
    class="bar {span.activity.name}"
    class.second={is_second}
    style.left="{left}%"
    style.width="{percent(question, span.minutes)}%"
  >
    <span>{clock.short_length(span.minutes)}</span>
  </div>
}

// A line at a minute that's still to come, with a flag. One that's past the end points on from
// there.
pub view Pin(question: Question, minute: Int, label: Str, ...div) {
  place = min(minute, question.horizon())

  <div
    class="pin"
    style.left="{percent(question, place)}%"
    style.--slide="{chart.percent_ahead(question, place)}%"
    ...
  >
    <span class="flag">
      "{label} {question.day.time(minute)}" if minute > place { " →" }
    </span>
  </div>
}

// The same day in words, for a screen reader, a small screen, or whoever prefers it.
pub view Log(question: Question, shows_credits: Bool = false) {
  day = question.day
  credits = question.credits()

  <details class="log">
    <summary>"Read the day as a list"</summary>
    <ol>
      for index, span in day.spans key index {
        <li class={span.activity.name}>
          <time>"{day.time(day.start_of(index))}–{day.time(day.end_of(index))}"</time>
          " {span.activity.title} "
          <b>{clock.length(span.minutes)}</b>
          if shows_credits and span.activity == :pause { ", {credits[index].meaning}" }
        </li>
      }
    </ol>
  </details>
}
