import ../rules/problems { Mend, Problem, holds_until }
import ../state/accepted
import ../state/plan
import ../state/screen { Preview }
import ../state/trouble
import ../words/chain_story { chain_lines }
import ../words/complaints { problem_line }
import ../words/phrases { month_and_year, month_span }
import ./controls { AcceptButton, ChainLines, PreviewButton }

pub view TroublePanel() {
  if not plan.has_trouble {
    <NothingToMend/>
  } else if trouble.mend is some(mend) {
    <Suggestion mend={mend}/>
  } else {
    <NoSuggestion/>
  }
  if not trouble.this_month.is_empty() {
    <section class="this-month">
      <h3>"This month"</h3>
      <Problems problems={trouble.this_month}/>
      <p class="hint">
        "No chain changes a month that has begun, so this holds up no offer or mend."
      </p>
    </section>
  }
  if plan.has_trouble {
    <section><h3>"What’s wrong"</h3><Problems problems={trouble.ahead}/></section>
  }
  if not trouble.in_look_ahead.is_empty() { <LookAhead/> }
  <FamiliesToTell/>
}

view NothingToMend() {
  live has_months_left = plan.open < plan.school.end_month()

  <section>
    if not trouble.this_month.is_empty() {
      <h2 class="verdict">"The months ahead hold."</h2>
    } else if @has_months_left {
      <h2 class="verdict">"The year holds."</h2>
    }
    if @has_months_left {
      <p>
        "Age, capacity and ratio hold in every room on every weekday, {month_span(plan.school.first_month, plan.open, plan.school.end_month() - 1)}."
      </p>
      <p class="hint">
        "Drag an arrow on the timetable to see what an early or a late move would cost."
      </p>
    } else {
      <p>"This year has no months left to plan. Move it on under House rules."</p>
    }
  </section>
}

// The page calls the look-ahead "After the year".
view LookAhead() {
  <section class="look-ahead">
    <h3>"After the year"</h3>
    <Problems problems={trouble.in_look_ahead}/>
    if trouble.look_ahead_mend is some(mend) {
      <p>
        <b>"Every day would hold through {month_and_year(holds_until(mend.chain.after) - 1)}."</b>
      </p>
      <Proposal mend={mend} kind={:look_ahead_mend}/>
    } else if trouble.may_mend_look_ahead {
      <p>"No chain was found for these."</p>
    }
  </section>
}

view Problems(problems: [Problem]) {
  <ul class="problems">
    for at, problem in problems key at {
      line = problem_line(plan.school, problem)
      <li>"{line.lead} "<span class="hint">{line.detail}</span></li>
    }
  </ul>
}

view FamiliesToTell() {
  live moves = accepted.mend_moves()

  if not @moves.is_empty() {
    <section><h3>"Tell the families"</h3><ChainLines lines={@moves}/></section>
  }
}

view Suggestion(mend: Mend) {
  <section>
    <h2 class="verdict">"{mend.chain.changes().size.with_noun("move", "moves")} would mend it."</h2>
    <Proposal mend={mend} kind={:mend}/>
  </section>
}

view Proposal(mend: Mend, kind: Preview) {
  live moves = mend.chain.changes().size.with_noun("move", "moves")
  live lines = chain_lines(mend.chain, mend.reasons)

  fn accept() {
    accepted.keep_mend(mend)
    plan.accept(mend.chain, "a chain of {@moves}")
    screen.end_preview()
  }

  <ChainLines lines={@lines}/>
  <div class="choices">
    <PreviewButton kind={kind}>"Preview"</PreviewButton>
    <AcceptButton lines={@lines} on.accept={accept()}>"Accept {@moves}"</AcceptButton>
  </div>
}

view NoSuggestion() {
  live limit = plan.school.longest_chain.with_noun("move", "moves")

  <section>
    <h2 class="verdict">"This one needs you."</h2>
    <p>
      "No chain of up to {@limit} was found that mends all of it. Change a room, a child’s days or a promise, or undo."
    </p>
  </section>
}
