// The earliest start that works, and what blocks the one that was asked for.
import ../rules/applicant { Applicant }
import ../rules/calendar { age_on, first_of }
import ../rules/child { Child }
import ../rules/offers { Offer }
import ../state/accepted
import ../state/plan
import ../state/screen
import ../state/trial { Inquiry }
import ../words/offer_story { offer_lines, offer_notes }
import ../words/phrases { age_text, month_and_year, month_name }
import ../words/refusal_story { age_advice, blockage_lines }
import ./controls { AcceptButton, ChainLines, PreviewButton }

pub view Answer() {
  if plan.open >= plan.school.end_month() {
    <section><p>"This year has no months left to offer. Move it on under House rules."</p></section>
  } else if trial.on_timetable is some(child) {
    <OnTimetable child={child}/>
  } else if plan.has_trouble {
    <section>
      <h2 class="verdict" role="status">"Mend the year first."</h2>
      <p>"A start is offered only when every room keeps the rules through to the year’s end."</p>
      <div class="choices">
        <button on.click={screen.show_tab(:trouble)}>"See the trouble"</button>
      </div>
    </section>
  } else if trial.applicant is some(applicant) {
    <section class="offer">
      <h2 class="verdict" role="status">{headline()}</h2>
      if trial.offer is some(offer) { <OfferDetails offer={offer}/> }
      <OtherChoices/>
    </section>
    if trial.chance is not some(:works(_)) { <WhyNot applicant={applicant}/> }
  } else {
    <section>
      <p class="muted">"Give a birthday and at least one day, to see the earliest start."</p>
    </section>
  }
}

pub fn headline() -> Text {
  match trial.offer?.start {
    some(start) if start == trial.wanted => "Yes, from {month_name(start)}."
    some(start) if trial.is_unsure => "{month_name(start)} works."
    some(start) => "Not until {month_name(start)}."
    none if trial.is_unsure => "No start found."
    none => "Nothing from {month_name(trial.wanted)} on."
  }
}

view OfferDetails(offer: Offer) {
  live moves = offer.chain.changes().size.with_noun("move", "moves")
  live and_moves = if offer.chain.changes().is_empty() { "" } else { " and {@moves}" }

  fn accept() {
    accepted.keep_offer(offer)
    plan.accept(offer.chain, "{offer.applicant.name}’s start{@and_moves}")
    screen.end_preview()
  }

  <OfferLines offer={offer}/>
  <div class="choices">
    <PreviewButton kind={:offer}>"Preview"</PreviewButton>
    <AcceptButton lines={offer_lines(offer)} on.accept={accept()}>
      "Accept start{@and_moves}"
    </AcceptButton>
  </div>
}

view OfferLines(offer: Offer) {
  <ChainLines lines={offer_lines(offer)}/>
  for note in offer_notes(offer) { <p class="hint note">{note}</p> }
}

view OnTimetable(child: Child) {
  fn try_another(clicks: Int) {
    // This button appears about where Accept was, so it may get the rest of a double click.
    if clicks > 1 { return }
    trial.try_another()
    Window.focus("applicant")
  }

  <section>
    <h2 class="verdict" role="status">"{child.name} is on the timetable."</h2>
    if accepted.intact_offer(child) is some(offer) {
      <OfferLines offer={offer}/>
    } else {
      <p>"{child.name} starts in {month_and_year(child.steps[0].month)}."</p>
      moves = accepted.offer_moves(child)
      if not moves.is_empty() { <ChainLines lines={moves}/> }
    }
    <div class="choices">
      <button on.click={try_another(event.click_count)}>"Try another child"</button>
    </div>
  </section>
}

view OtherChoices() {
  if trial.first_without_moves is some(month) and month != trial.offer?.start {
    <p class="hint">
      "Or move nobody, and "
      <button class="link" on.click={trial.ask(Inquiry { ..trial.inquiry, wanted: month })}>
        "start in {month_name(month)}"
      </button>
      "."
    </p>
  }
  if not trial.alternatives.is_empty() {
    <p class="hint">
      "Or start in {month_name(trial.wanted)} on "
      for at, days in trial.alternatives key at {
        if at > 0 { " or " }
        <button class="link" on.click={trial.ask(Inquiry { ..trial.inquiry, days })}>
          {days.map(day => day.short).join("+")}
        </button>
      }
      "."
    </p>
  }
}

view WhyNot(applicant: Applicant) {
  live month = month_name(trial.wanted)
  live advice = age_advice(plan.school, applicant, trial.wanted, trial.blockage)

  <section class="why-not">
    <header>
      <h3>"Why not {@month}?"</h3>
      if trial.blockage is not none {
        <PreviewButton kind={:blockage} class="small">"Show me"</PreviewButton>
      }
    </header>
    if trial.blockage is some(blockage) {
      <ChainLines lines={blockage_lines(blockage)} is_blocked={true}/>
      if @advice is some(advice) { <p>{advice}</p> }
      <p class="hint">
        "That’s the nearest chain. No other that the house rules allow works either."
      </p>
    } else if trial.chance is some(:undecided) {
      <p>"There were too many chains to try them all, and none that was tried works."</p>
    } else {
      age = age_text(age_on(applicant.born, first_of(trial.wanted)))
      <p>
        "{applicant.name} is {age} on {@month} 1, and isn’t the right age for any room through that month."
      </p>
      if @advice is some(advice) { <p>{advice}</p> }
    }
  </section>
}
