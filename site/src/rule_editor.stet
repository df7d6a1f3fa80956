// The dialog in which the depot's rules are edited.
import widgets/dialog
import ./rule_form { RuleForm }
import ./rules { Limit, Rules, invented }
import ./skills { Skill }

pub view RuleEditor(current: Rules, on.save: Rules, on.close) {
  var form = RuleForm(current)
  var filled_from = current
  live edited = @form.read()

  task follow_other_tabs {
    restart on current

    @form.follow(@filled_from, current)
    @filled_from = current
  }

  // A stray click outside an AlertDialog doesn't throw away what has been typed.
  <dialog.AlertDialog class="rule-editor" aria-labelledby="editor-title" on.close={on.close()}>
    <form on.submit={if @edited is some(edited) { on.save(edited) }}>
      <h2 id="editor-title">"Edit the depot's rules"</h2>
      <Row
        title={Limit.wheel.title}
        detail="{Limit.wheel.counts}, always on"
        problem={@form.problem(:wheel)}
      >
        <input aria-label={Limit.wheel.title} value={edit @form.wheel}/>
      </Row>
      <OptionalLimit
        limit={:work}
        is_on={edit @form.has_work}
        text={edit @form.work}
        problem={@form.problem(:work)}
      />
      <OptionalLimit
        limit={:daily}
        is_on={edit @form.has_daily}
        text={edit @form.daily}
        problem={@form.problem(:daily)}
      />
      <OptionalLimit
        limit={:shift}
        is_on={edit @form.has_shift}
        text={edit @form.shift}
        problem={@form.problem(:shift)}
      />
      <Row
        title="Break"
        detail="the shortest pause that counts"
        problem={@form.problem(:full_break)}
      >
        <input aria-label="Break" value={edit @form.full_break}/>
      </Row>
      <Row title="Split break" detail="first part, then second" problem={@form.problem(:split)}>
        <input
          type="checkbox"
          role="switch"
          aria-label="Use split break"
          checked={edit @form.has_split}
        />
        <input
          aria-label="First part"
          disabled={not @form.has_split}
          value={edit @form.first_part}
        />
        <input
          aria-label="Second part"
          disabled={not @form.has_split}
          value={edit @form.second_part}
        />
      </Row>
      <p class="effect" role="status">{effect(current, @edited)}</p>
      <footer>
        <button type="button" class="ghost" on.click={@form = RuleForm(invented)}>
          "Use the invented rules"
        </button>
        <button type="button" on.click={on.close()}>"Cancel"</button>
        <button class="primary" disabled={@edited is none}>"Save rules"</button>
      </footer>
    </form>
  </dialog.AlertDialog>
}

// What saving would do, said before it's done.
fn effect(current: Rules, typed: Rules?) -> Text {
  edited = typed else return "Mend the rule that's marked, and then you can save."
  reset = Skill.all.filter(skill => skills.is_reset(skill, current, edited))
  if reset.is_empty() { return "Nothing has changed, so no skill is reset." }
  names = reset.map(skill => skill.title.lower_ascii()).join(", ")
  "Saving deals a new day, and resets {reset.size.with_noun("skill", "skills")}: {names}."
}

view OptionalLimit(limit: Limit, edit is_on: Bool, edit text: Text, problem: Text?) {
  <Row title={limit.title} detail={limit.counts} problem={problem}>
    <input
      type="checkbox"
      role="switch"
      aria-label="Use {limit.title.lower_ascii()}"
      checked={edit @is_on}
    />
    <input aria-label={limit.title} disabled={not @is_on} value={edit @text}/>
  </Row>
}

view Row(title: Str, detail: Str, problem: Text?, children: view()) {
  <div class="rule-row" class.faulty={problem is not none}>
    <div><b>{title}</b><small>{detail}</small></div>
    <div class="fields">children()</div>
    if problem is some(words) { <p class="problem" role="alert">{words}</p> }
  </div>
}
