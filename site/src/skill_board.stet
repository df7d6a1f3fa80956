// What the drill has found out about the trainee, with a card for each skill.
import icons { Icon }
import widgets/dialog
import ./explain
import ./headline
import ./session
import ./skills { Progress, Record, Skill, Standing }
import ./slips { Slip }

pub view SkillBoard() {
  fn practice(skill: Skill) {
    session.practice(skill)
    headline.focus()
  }

  fn start_over() {
    detail = "Your skills and the days that you've answered or entered are forgotten. The rules stay as they are."
    if await dialog.confirm(
      "Start over?",
      detail: detail,
      accept: "Forget my results",
      is_destructive: true,
    ) {
      session.start_over()
      headline.focus()
    }
  }

  live blamed = session.drill.logbook.filter_map(attempt => attempt.verdict().blamed())

  <section class="skills" aria-labelledby="skills-title">
    <header class="heading">
      <h2 id="skills-title">"Your reckoning"</h2>
      <p id="findings">{findings(session.drill.progress, session.drillable)}</p>
      if session.drill.answered > 0 or session.drill.last_entered is not none {
        <button class="ghost small" on.click={await start_over()}>"Start over"</button>
      }
    </header>
    <ul>
      for skill in Skill.all {
        <SkillCard
          skill={skill}
          record={session.drill.progress.record(skill)}
          last_slip={@blamed.last_where(slip => slip.skill() == skill)}
          is_drillable={session.drillable.has(skill)}
          on.practice={practice(skill)}
        />
      }
    </ul>
  </section>
}

fn findings(progress: Progress, drillable: [Skill]) -> Text {
  shaky = Skill.all.filter(skill => progress.record(skill).standing() == :shaky)
  if not shaky.is_empty() {
    caveat = if shaky.all(skill => drillable.has(skill)) { "" } else { ", where your rules allow" }
    return "Watch out for {in_a_list(shaky.map(skill => skill.habit))}. More days are built on which that matters{caveat}."
  }

  if drillable.is_empty() {
    return "These rules leave no skill to drill. Try longer limits."
  }

  if drillable.all(skill => progress.record(skill).standing() == :solid) {
    return "Solid on every skill. The days stay long and mixed, to keep you sharp."
  }

  "No bad habit on record. A skill is solid after {skills.passes_for_solid} right answers in a row on days that test it."
}

// Such as "a", "a and b" or "a, b and c".
fn in_a_list(items: [Str]) -> Text {
  last = items.last() else return ""
  if items.size == 1 { last } else { "{items[..items.size - 1].join(", ")} and {last}" }
}

table tone(standing: Standing) -> Literal {
  :untested => ""
  :shaky    => "danger"
  :learning => "primary"
  :solid    => "success"
}

view SkillCard(skill: Skill, record: Record, last_slip: Slip?, is_drillable: Bool, on.practice) {
  <li
    class="skill-{skill.name}"
    class.shaky={record.standing() == :shaky}
    class.idle={not is_drillable}
  >
    <h3>{skill.title}</h3>
    // A record is shown even while it can't be practiced, or it would seem to have been reset.
    if is_drillable or record.standing() != :untested {
      <span class="badge {tone(record.standing())}">{record.standing().title}</span>
      <Results results={record.results}/>
      if record.standing() == :shaky and last_slip is some(slip) {
        <p class="last-slip">"Last slip: {explain.slip_title(slip).lower_ascii()}"</p>
      }
    }
    if not is_drillable {
      <p>"No day was found to practice this under your rules."</p>
    } else {
      <button
        class="small"
        aria-label="Practice {skill.title.lower_ascii()}"
        on.click={on.practice()}
      >
        "Practice"
      </button>
    }
  </li>
}

view Results(results: List<Bool>) {
  words = results.map(is_right => if is_right { "right" } else { "slip" }).join(", ")

  <div
    class="results"
    role="img"
    aria-label={if results.is_empty() { "No results yet" } else { "Oldest first: {words}" }}
  >
    for place in 0..skills.results_kept {
      match results.get(place) {
        some(true) => <i class="passed"><Icon name={icons.check}/></i>
        some(false) => <i class="slipped"><Icon name={icons.x}/></i>
        none => <i></i>
      }
    }
  </div>
}
