// The day that's being asked about.
import ./clock
import ./question { Question }
import ./strip { Log, Strip }

pub view Asking(question: Question, number: Int) {
  day = question.day

  <header class="lead">
    <div>
      <p class="eyebrow">"Day {number}"</p>
      <h2>"When must {day.driver} stop?"</h2>
      <p class="brief">
        "{day.driver} clocked in at {day.time(0)}. It's {day.time(day.now())} now, and there's a leg of {clock.length(day.leg.minutes)} to {day.leg.to}. If {day.driver} sets off now and keeps driving, at what minute is the first limit reached?"
      </p>
    </div>
  </header>
  <Strip question={question}></Strip>
  <Log question={question}/>
}
