// The question that a family asks. answer.stet has the reply.
import ../rules/calendar { Month }
import ../rules/outlook { Chance }
import ../state/plan
import ../state/trial { Inquiry }
import ../words/phrases { month_and_year, month_name, short_month }
import ./answer { Answer }
import ./controls { DayPicker, month_choices }

pub view TrialPanel() {
  // A date is tied to a var of its own, so that it can be half typed.
  var born = trial.inquiry.born

  <section>
    <div class="pair">
      <label>
        "Name"
        <input
          id="applicant"
          autocomplete="off"
          value={trial.inquiry.name}
          on.input={trial.ask(Inquiry { ..trial.inquiry, name: value })}
        />
      </label>
      <label>
        "Born"
        <input
          type="date"
          value={edit @born}
          on.input={trial.ask(Inquiry { ..trial.inquiry, born: @born })}
        />
      </label>
    </div>
    <DayPicker
      days={trial.inquiry.days}
      on.pick={trial.ask(Inquiry { ..trial.inquiry, days: value })}
    />
    <fieldset>
      <legend>"From"</legend>
      <div class="starts">
        for month in plan.school.months() { <StartButton month={month}/> }
      </div>
    </fieldset>
    <LastMonth/>
  </section>
  <Answer/>
}

view LastMonth() {
  // By then, any child who starts this year has outgrown the school.
  live until =
    plan.school.end_month() + (plan.school.rooms.map(room => room.until_age).max() else 0)

  <label>
    "Last month"
    <select
      value={trial.last_month}
      on.change={trial.ask(Inquiry { ..trial.inquiry, last_month: value })}
    >
      <option value="">"Not set"</option>
      for month in month_choices(trial.wanted, @until, trial.last_month) {
        <option value="{month}">{month_and_year(month)}</option>
      }
    </select>
  </label>
}

view StartButton(month: Month) {
  live has_left = trial.last_month is some(last) and last < month
  live chance = if @has_left {
    none
  } else {
    trial.outlook.first_where(prospect => prospect.month == month)?.chance
  }

  live summary = if month < plan.open { "begun" } else { summary_of(@chance) }

  <button
    type="button"
    class="plain"
    class.blocked={@chance is some(:blocked)}
    aria-label="From {month_name(month)}"
    aria-description={@summary}
    aria-pressed={month == trial.wanted}
    disabled={month < plan.open or @has_left}
    on.click={trial.ask(Inquiry { ..trial.inquiry, wanted: month })}
  >
    <b>{short_month(month)}</b>
    <small>{@summary}</small>
  </button>
}

fn summary_of(chance: Chance?) -> Text {
  match chance else return "–" {
    :blocked => "blocked"
    :undecided => "unsure"
    :works(0) => "open"
    :works(moves) => moves.with_noun("move", "moves")
  }
}
