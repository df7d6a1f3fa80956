// The duty strip, drawn like the grid in a driver's logbook, with a row for each activity.
import browser
import ./chart { percent }
import ./clock
import ./counters { Activity }
import ./labels { Labels, Subject }
import ./question { Question }

// `children` are drawn over the strip, and place themselves across it by percentages. The strip
// measures itself into `strip_width`, for laying out its labels.
pub view Strip(question: Question, labels: Labels, edit strip_width: Int, children: view()) {
  // The ruler is ten digits in the labels' type, so it's 100 of their units wide.
  fn measure(plot: Element, ruler: HTMLElement) {
    ratio = plot.get_bounding_client_rect().width / ruler.get_bounding_client_rect().width
    if (100.0 * ratio).floor().to_int() is some(width) and width > 0 { @strip_width = width }
  }

  fn watch_width(ruler: HTMLElement) {
    plot = ruler.parent_element else panic("the ruler is in the plot")
    observer = ResizeObserver(_ => measure(plot, ruler))
    observer.observe(plot)
    observer.observe(ruler)

    // An observer isn't told of the paper's width.
    window.match_media("print").on_change(_ => measure(plot, ruler))
  }

  day = question.day
  leg_shown = chart.leg_on_strip(question)

  <div class="strip">
    <div class="row-names" aria-hidden="true">
      for activity in Activity.all {
        <span class={activity.name}>{activity.title}</span>
      }
    </div>
    <div class="plot" class.tight={labels.has_upright_captions()}>
      <span class="ruler" aria-hidden="true" on.mount={watch_width(element)}></span>
      <div class="drawing" aria-hidden="true">
        <div class="ahead" style.left="{percent(question, day.now())}%"></div>
        for minute in chart.hours(question) {
          <div class="hour" style.--at={percent(question, minute)}>
            <Lettering labels={labels} subject={:hour(minute)}/>
          </div>
        }
        for index in 0..day.spans.size {
          <Bar question={question} labels={labels} index={index}/>
        }
        <div
          class="bar leg"
          class.onward={leg_shown < day.leg.minutes}
          style.--at={percent(question, day.now())}
          style.width="{percent(question, leg_shown)}%"
        >
          <Lettering labels={labels} subject={:leg}/>
        </div>
      </div>
      <Pin class="now" question={question} labels={labels} subject={:now} minute={day.now()}/>
      children()
    </div>
  </div>
}

view Bar(question: Question, labels: Labels, index: Int) {
  spans = question.day.spans
  span = spans.get(index) else return
  left = percent(question, question.day.start_of(index))

  if index > 0 {
    (from, to) = (Int(spans[index - 1].activity), Int(span.activity))
    <div
      class="step"
      style.left="{left}%"
      style.--row={min(from, to)}
      style.--rows={(from - to).abs()}
    ></div>
  }
  <div
    class="bar {span.activity.name}"
    style.--at={left}
    style.width="{percent(question, span.minutes)}%"
  >
    <Lettering labels={labels} subject={:span(index)}/>
  </div>
}

// A line at a minute, with a flag. One that's past the end is drawn there.
pub view Pin(question: Question, labels: Labels, subject: Subject, minute: Int, ...div) {
  <div class="pin" style.--at={percent(question, min(minute, question.horizon()))} ...>
    <Lettering class="flag" labels={labels} subject={subject}/>
  </div>
}

// A label in the place that was found for it, if one was.
pub view Lettering(labels: Labels, subject: Subject, ...span) {
  label = labels.find(subject) else return

  <span
    class="lettering"
    class.under={label.shelf is :under(_)}
    style.--left={labels.percent(label.left)}
    style.--width={labels.percent(label.width)}
    ...
  >
    {label.text}
  </span>
}

// The same day in words, for a screen reader, a small screen, or whoever prefers it.
pub view DayList(question: Question, is_open: Bool, shows_credits: Bool = false) {
  day = question.day
  credits = question.credits()

  <details class="day-list" open={is_open}>
    <summary>"Read the day as a list"</summary>
    <ol>
      for index, span in day.spans key index {
        <li class={span.activity.name}>
          <time>"{day.time(day.start_of(index))}–{day.time(day.end_of(index))}"</time>
          " {span.activity.title} "
          <b>{clock.length(span.minutes)}</b>
          if shows_credits and span.activity == :pause { ", {credits[index].meaning}" }
        </li>
      }
    </ol>
  </details>
}
