// Tells an offer in the director's words: the newcomer's year, and the moves that it takes.
import ../rules/calendar { months_from }
import ../rules/child { Child }
import ../rules/edits { with_child }
import ../rules/offers { Offer }
import ../rules/reasons { Reason }
import ../rules/school { School }
import ./chain_story { chain_lines, standing_lines, tells_every_move }
import ./line { Line }
import ./phrases { child_name, month_and_year, month_from, month_name }

// The newcomer's own year, and then the moves that it depends on.
pub fn offer_lines(offer: Offer) -> List<Line> {
  claim result.size == 1 + offer.chain.changes().size and tells_every_move(result, offer.chain)

  (plan, child) = (offer.chain.after, offer.newcomer())
  later_steps =
    child.steps[1..].filter(step => step.month < plan.horizon() and child.is_enrolled(step.month))
  onward = later_steps.map(step => {
    " Moves to {plan.rooms[step.room].name} in {month_from(plan.first_month, step.month)}."
  })

  moves = chain_lines(offer.chain, offer.reasons)
  alone = if moves.is_empty() { " Nobody else’s dates change." } else { "" }
  room = plan.rooms[child.steps[0].room]
  start = Line {
    lead: "{child_name(plan, child)} starts in {room.name} in {month_name(offer.start)}.",
    detail: "Every day holds through {month_name(plan.end_month() - 1)}.{onward.join("")}{alone}",
  }

  prove every at, was in offer.chain.before.children {
    plan.children[at].steps.size == was.steps.size
  }

  [start] + moves
}

// How far past the year the offer has been checked, and when the newcomer leaves.
pub fn offer_notes(offer: Offer) -> List<Text> {
  (plan, child) = (offer.chain.after, offer.newcomer())
  look_ahead = months_from(plan.end_month(), plan.horizon())
  var notes: List<Text> = []
  if look_ahead.is_empty() {
    notes.push("Later months aren’t checked. Look ahead under House rules.")
  }

  if look_ahead.last_where(month => child.is_enrolled(month)) is some(month) {
    notes.push("It fits through {month_and_year(month)} too.")
  }

  if child.last_month is some(last) {
    notes.push("Leaves after {month_from(plan.first_month, last)}.")
  }

  notes
}

// An accepted offer's moves that still stand, with the newcomer called by the name that she has
// now.
pub fn standing_offer_lines(offer: Offer, newcomer: Child, school: School) -> List<Line> {
  renamed = Child { ..offer.newcomer(), name: newcomer.name, born: newcomer.born }
  reasons = offer.reasons.map(reason => Reason { ..reason, plan: with_child(reason.plan, renamed) })
  standing_lines(offer.chain, reasons, school)
}
