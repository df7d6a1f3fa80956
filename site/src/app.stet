import icons { Icon }
import ./asking { Asking }
import ./rule_card { RuleCard }
import ./session

view Page() {
  <header class="masthead">
    <div>
      <h1><Icon name={icons.truck}/>"When must the driver stop?"</h1>
    </div>
  </header>
  <main>
    <section class="rules" aria-labelledby="rules-title">
      <header>
        <h2 id="rules-title">"Depot rules"</h2>
        <p>"The starting rules are invented for practice. They aren't the law anywhere."</p>
      </header>
      <RuleCard rules={session.rules}/>
    </section>
    <section class="sheet" aria-label="The day">
      if session.drill.attempt is some(attempt) {
        <h2>
          "{attempt.question.day.driver} must stop at {attempt.question.day.time(attempt.question.answer())}."
        </h2>
        <button class="primary" on.click={session.next_day()}>"Next day"</button>
      } else {
        question = session.drill.question
        <Asking
          key={question}
          question={question}
          number={session.drill.day_number()}
          on.answer={session.answer(question, value)}
        />
      }
    </section>
  </main>
}
