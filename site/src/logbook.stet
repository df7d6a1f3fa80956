// The latest days that were answered, any of which can be opened again.
import fields
import extra/data_table
import widgets/dialog
import ./attempt { Attempt }
import ./drill
import ./explain
import ./review { Review }
import ./rule_card { RuleCard }

data Entry {
  number: Int,
  driver: Text,
  mark: Text,
  answer: Text,
  limit: Text,
  finding: Text,
  is_right: Bool,
  is_entered: Bool,
}

Entry is fields.Fields

fn entry(attempt: Attempt) -> Entry {
  question = attempt.question
  Entry {
    number: attempt.number,
    driver: question.day.driver,
    mark: question.day.time(attempt.mark),
    answer: question.day.time(question.answer()),
    limit: question.first_limits().map(limit => limit.title).join(", "),
    finding: explain.finding(attempt),
    is_right: attempt.is_right(),
    is_entered: attempt.is_entered,
  }
}

pub view Logbook(attempts: List<Attempt>) {
  var opened: Attempt? = none
  live columns = [
    data_table.column("number", "Day", width: 160),
    data_table.column("driver", "Driver", cell_class: "wide-only"),
    data_table.column("mark", "Your mark"),
    data_table.column("answer", "Must stop"),
    data_table.column("limit", "First limit", cell_class: "wide-only"),
    data_table.column("finding", "Finding", cell_class: "card-top"),
  ]
  live table =
    data_table.table(attempts.map(entry), row => "{row.number}", @columns, default_sort: "-number")

  <section class="logbook" aria-labelledby="logbook-title">
    <header class="heading">
      <h2 id="logbook-title">"Logbook"</h2>
      <p>
        "Your last {drill.attempts_kept} answers are kept in this browser. Open a day to see its counters again."
      </p>
    </header>
    <div class="answered">
      <data_table.Table
        table={@table}
        label="Answered days"
        empty="Answer a day, and it's logged here."
      >
        view cell(row, field) {
          match field {
            "number" => {
              <button
                class="link"
                aria-label="Open day {row.number}"
                on.click={@opened = attempts.first_where(attempt => attempt.number == row.number)}
              >
                "Day {row.number}"
              </button>
              if row.is_entered { " " <span class="badge">"Entered"</span> }
            }
            "finding" => <span class="status {if row.is_right { "success" } else { "danger" }}">
              {row.finding}
            </span>
            else => "{@table.cell_text(row, field)}"
          }
        }
      </data_table.Table>
      if @table.page_count > 1 { <data_table.Footer table={@table}/> }
    </div>
    if @opened is some(attempt) { <PastDay attempt={attempt} on.close={@opened = none}/> }
  </section>
}

// The rules may have been edited since, so a past day is shown with its own.
view PastDay(attempt: Attempt, on.close) {
  <dialog.Dialog class="past-day" aria-label="Day {attempt.number}" on.close={on.close()}>
    <Review
      attempt={attempt}
      note={if attempt.is_entered { explain.reason(:entered) } else { none }}
      headline_id="past-headline"
    >
      <button on.click={on.close()}>"Close"</button>
    </Review>
    <h3>"The rules on that day"</h3>
    <RuleCard rules={attempt.question.rules}/>
  </dialog.Dialog>
}
