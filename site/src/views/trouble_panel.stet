import ../rules/problems { Mend }
import ../state/plan
import ../state/screen
import ../state/trouble
import ../words/complaints { problem_line }
import ../words/phrases { month_span }
import ../words/stories { chain_lines, standing_lines }
import ./controls { ChainLines, PreviewButton }

// The latest mend to be accepted, whose moves the director still has to tell families about.
var accepted: Mend? = none

pub view TroublePanel() {
  if plan.has_trouble {
    if trouble.mend is some(mend) { <Suggestion mend={mend}/> } else { <NoSuggestion/> }
    <section>
      <h3>"What’s wrong"</h3>
      <ul class="problems">
        for at, problem in trouble.problems key at {
          line = problem_line(plan.school, problem)
          <li>"{line.lead} "<span class="hint">{line.detail}</span></li>
        }
      </ul>
    </section>
  } else if plan.open < plan.school.end_month() {
    <section>
      <h2 class="verdict">"The year holds."</h2>
      <p>
        "Age, capacity and ratio hold in every room on every weekday, {month_span(plan.open, plan.school.end_month() - 1)}."
      </p>
      <p class="hint">
        "Drag an arrow on the timetable to see what an early or a late move would cost."
      </p>
    </section>
  } else {
    <section><p>"This year has no months left to plan. Move it on under House rules."</p></section>
  }
  if @accepted is some(mend) { <Accepted mend={mend}/> }
}

view Accepted(mend: Mend) {
  live lines = standing_lines(mend.chain, mend.reasons, plan.school)

  if not @lines.is_empty() {
    <section><h3>"Tell the families"</h3><ChainLines lines={@lines}/></section>
  }
}

view Suggestion(mend: Mend) {
  live moves = mend.chain.changes().size.with_noun("move", "moves")

  fn accept() {
    @accepted = mend
    plan.accept(mend.chain, "a chain of {@moves}")
    screen.end_preview()
  }

  <section>
    <h2 class="verdict">"{@moves} would mend it."</h2>
    <ChainLines lines={chain_lines(mend.chain, mend.reasons)}/>
    <div class="choices">
      <PreviewButton kind={:mend}>"Preview"</PreviewButton>
      <button class="primary" on.click={accept()}>"Accept {@moves}"</button>
    </div>
  </section>
}

view NoSuggestion() {
  live limit = plan.school.longest_chain.with_noun("move", "moves")

  <section>
    <h2 class="verdict">"This one needs you."</h2>
    <p>
      "No chain of up to {@limit} was found that mends all of it. Change a room, a child’s days or a promise, or undo."
    </p>
  </section>
}
