// The dialog in which a real driver's day is entered.
import browser
import extra/code_view
import widgets/dialog
import ./day_form { DayForm, Refusal }
import ./session

pub view DayEntry(on.accept, on.close) {
  var form = session.drill.last_entered else DayForm {}
  var refusal: Refusal? = none

  fn submit() {
    session.enter(@form) catch why {
      @refusal = why
      return
    }

    on.accept()
  }

  // A stray click outside an AlertDialog doesn't throw away what has been typed.
  <dialog.AlertDialog class="day-entry" aria-labelledby="entry-title" on.close={on.close()}>
    <form on.submit={submit()}>
      <hgroup>
        <h2 id="entry-title">"Enter a driver's day"</h2>
        <p>"It replaces the day on show. A right answer to it counts for no skill."</p>
      </hgroup>
      <div class="particulars">
        <label>"Driver's name"<input autocomplete="off" value={edit @form.driver}/></label>
        <label>"Destination"<input autocomplete="off" value={edit @form.to}/></label>
        <label>
          "Leg length"<input autocomplete="off" placeholder="2h15" value={edit @form.leg}/>
        </label>
      </div>
      <div class="duty-log" on.mount={let_tab_leave(element)}>
        <label for="duty-log">"Duty log"</label>
        <code_view.CodeField
          id="duty-log"
          placeholder="06:00-06:30 loading"
          aria-describedby="log-help"
          value={edit @form.duty_log}
        />
      </div>
      <p id="log-help" class="muted">
        "Write one span to a line, from clock-in until now, as driving, loading or pause. Each line starts where the one before ended."
      </p>
      if @refusal is some(why) { <p class="alert danger" role="alert">{why.words()}</p> }
      <footer>
        <button type="button" on.click={on.close()}>"Cancel"</button>
        <button class="primary">"Use this day"</button>
      </footer>
    </form>
  </dialog.AlertDialog>
}

// A CodeField indents on Tab until Escape is pressed, and here Escape would close the dialog.
fn let_tab_leave(around: HTMLElement) {
  around.on_keydown(event => if event.key == "Tab" { event.stop_propagation() }, capture: true)
}
