import icons { Icon }
import ./round { Asking }
import ./rule_card { RuleCard }
import ./session

view Page() {
  <header class="masthead">
    <div>
      <h1><Icon name={icons.truck}/>"When must the driver stop?"</h1>
    </div>
  </header>
  <main>
    <section class="rules" aria-labelledby="rules-title">
      <header>
        <h2 id="rules-title">"Depot rules"</h2>
        <p>"The starting rules are invented for practice. They aren't the law anywhere."</p>
      </header>
      <RuleCard rules={session.rules}/>
    </section>
    <section class="sheet" aria-label="The day">
      <Asking question={session.drill.question} number={session.drill.day_number()}/>
    </section>
  </main>
}
