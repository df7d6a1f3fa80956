import icons { Icon }
import widgets/dialog
import ./asking { Asking }
import ./clock
import ./day_entry { DayEntry }
import ./drill { Drill }
import ./explain
import ./headline
import ./logbook { Logbook }
import ./review { JustTheAnswer, Review }
import ./rule_card { RuleCard }
import ./rule_editor { RuleEditor }
import ./rules { Rules }
import ./session
import ./skill_board { SkillBoard }

// No control forgets the trainee's results unless she has just agreed to it.
claim before session.start_over() { dialog.confirm returned true }
claim never uses Drill.start_over except [session.start_over]
claim never uses Drill.new except [session.start_over, session.saved]

view Page() {
  <header class="masthead">
    <div>
      <h1><Icon name={icons.truck}/>"When must the driver stop?"</h1>
      <p class="score">
        if session.drill.answered == 0 {
          "A drill for dispatchers"
        } else {
          "{session.drill.right} of {session.drill.answered} right"
        }
      </p>
      <EnterADay/>
    </div>
  </header>
  <main>
    <DepotRules/>
    <Today/>
    <SkillBoard/>
    <Logbook attempts={session.drill.logbook}/>
  </main>
  <dialog.ConfirmDialog/>
}

view EnterADay() {
  var is_open = false

  fn show_day() {
    @is_open = false
    headline.focus()
  }

  <button class="small" on.click={@is_open = true}>
    <Icon name={icons.clipboard_pen}/>"Enter a day"
  </button>
  if @is_open {
    <DayEntry on.accept={show_day()} on.close={@is_open = false}/>
  }
}

view DepotRules() {
  var is_editing = false

  fn save(rules: Rules) {
    if session.change_rules(rules) { @is_editing = false }
  }

  <section class="rules" aria-labelledby="rules-title">
    <header class="heading">
      <h2 id="rules-title">"Depot rules"</h2>
      <p>"The starting rules are invented for practice. They aren't the law anywhere."</p>
      <button class="small" on.click={@is_editing = true}>
        <Icon name={icons.pencil}/>"Edit rules"
      </button>
    </header>
    <RuleCard rules={session.rules_in_force}/>
    if @is_editing {
      <RuleEditor
        current={session.rules_in_force}
        on.save={save(value)}
        on.close={@is_editing = false}
      />
    }
  </section>
}

view Today() {
  fn answer(mark: Int) {
    session.answer(session.drill.question, mark)
    headline.focus()
  }

  fn show_answer() {
    session.show_answer(session.drill.question)
    headline.focus()
  }

  <section class="sheet" aria-label="The day">
    if session.drill.attempt is some(attempt) {
      <Review
        attempt={attempt}
        note={explain.reason(session.drill.reason)}
        headline_id={headline.id}
      >
        <WhatNext/>
      </Review>
    } else if session.drill.is_answer_shown {
      <JustTheAnswer question={session.drill.question}><WhatNext/></JustTheAnswer>
    } else {
      question = session.drill.question
      <Asking
        key={question}
        question={question}
        number={session.drill.day_number()}
        is_entered={session.drill.is_entered()}
        on.answer={answer(value)}
        on.show_answer={show_answer()}
      />
    }
  </section>
}

view WhatNext() {
  fn next_day() {
    session.next_day()
    headline.focus()
  }

  fn rest_first() {
    session.rest_first(session.drill.question)
    headline.focus()
  }

  <div class="what-next">
    <button class="primary" on.click={next_day()}>
      "Next day"<Icon name={icons.arrow_right}/>
    </button>
    if session.drill.rest_to_try() is some(minutes) {
      if explain.no_rest(session.drill.question, minutes) is some(why) {
        <p class="muted">{why}</p>
      } else {
        <button on.click={rest_first()}>
          <Icon name={icons.coffee}/>"Rest {clock.length(minutes)} first"
        </button>
      }
    }
  </div>
}
