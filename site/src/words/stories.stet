// Tells a chain in the director's words, whether it works or is blocked.
import ../rules/ages { room_to_extend, usual_room }
import ../rules/applicant { Applicant }
import ../rules/calendar { Month, age_on, months_from }
import ../rules/chain { Chain, Change }
import ../rules/child { Child }
import ../rules/edits { with_child }
import ../rules/offers { Offer }
import ../rules/reasons { Blockage, Reason }
import ../rules/school { School }
import ../rules/search { Hindrance, Link }
import ../rules/sessions { Session, staffed_places, youngest_in }
import ./phrases { age_text, child_name, month_and_year, month_from, month_name, name_at }

pub data Line { lead: Text, detail: Text }

// The newcomer's own year, and then the moves that it depends on.
pub fn offer_lines(offer: Offer) -> List<Line> {
  claim result.size == 1 + offer.chain.changes().size and tells_every_move(result, offer.chain)

  (plan, child) = (offer.chain.after, offer.newcomer())
  later_steps =
    child.steps[1..].filter(step => step.month < plan.horizon() and child.is_enrolled(step.month))
  onward = later_steps.map(step => {
    " Moves to {plan.rooms[step.room].name} in {month_from(plan.first_month, step.month)}."
  })

  moves = chain_lines(offer.chain, offer.reasons)
  alone = if moves.is_empty() { " Nobody else’s dates change." } else { "" }
  room = plan.rooms[child.steps[0].room]
  start = Line {
    lead: "{child_name(plan, child)} starts in {room.name} in {month_name(offer.start)}.",
    detail: "Every day holds through {month_name(plan.end_month() - 1)}.{onward.join("")}{alone}",
  }

  prove every at, was in offer.chain.before.children {
    plan.children[at].steps.size == was.steps.size
  }

  [start] + moves
}

// How far past the year the offer has been checked, and when the newcomer leaves.
pub fn offer_notes(offer: Offer) -> List<Text> {
  (plan, child) = (offer.chain.after, offer.newcomer())
  look_ahead = months_from(plan.end_month(), plan.horizon())
  var notes: List<Text> = []
  if look_ahead.is_empty() {
    notes.push("Later months aren’t checked. Look ahead under House rules.")
  }

  if look_ahead.last_where(month => child.is_enrolled(month)) is some(month) {
    notes.push("It fits through {month_and_year(month)} too.")
  }

  if child.last_month is some(last) {
    notes.push("Leaves after {month_from(plan.first_month, last)}.")
  }

  notes
}

// A line for each move, in the order in which they make room for each other.
pub fn chain_lines(chain: Chain, reasons: [Reason]) -> List<Line> {
  claim result.size == chain.changes().size and tells_every_move(result, chain)

  lines_for(chain.changes(), chain, reasons)
}

// The lines of an accepted chain, without any move that has since been undone or changed.
pub fn standing_lines(chain: Chain, reasons: [Reason], school: School) -> List<Line> {
  lines_for(chain.changes().filter(change => chain.still_stands(change, school)), chain, reasons)
}

// The same for an accepted offer, with the newcomer called by the name that she has now.
pub fn standing_offer_lines(offer: Offer, newcomer: Child, school: School) -> List<Line> {
  renamed = Child { ..offer.newcomer(), name: newcomer.name, born: newcomer.born }
  reasons = offer.reasons.map(reason => Reason { ..reason, plan: with_child(reason.plan, renamed) })
  standing_lines(offer.chain, reasons, school)
}

fn lines_for(changes: [Change], chain: Chain, reasons: [Reason]) -> List<Line> {
  in_order = changes.sorted_by(change => reason_at(reasons, change))
  in_order.map(change => Line {
    lead: change_text(chain.after, change),
    detail: purpose(reasons[reason_at(reasons, change)], change) + caveat(chain.after, change),
  })
}

// Each date that differs between the chain's two plans has a line.
spec fn tells_every_move(lines: [Line], chain: Chain) -> Bool {
  every at, child in chain.before.children {
    every step, was in child.steps {
      now = chain.after.children[at].steps[step]
      change = Change { child: at, step, from: was.month, to: now.month }
      now == was or any line in lines { tells(line.lead, chain.after, change) }
    }
  }
}

// It says who, where and when, and only says that a child moves if they really do.
spec fn tells(lead: Str, plan: School, change: Change) -> Bool {
  child = plan.children[change.child]
  room = child.steps[change.step].room
  (who, place) = (child_name(plan, child), plan.rooms[room].name)
  (to, from) = (month_from(plan.first_month, change.to), month_from(plan.first_month, change.from))
  if child.room_in(change.to) == room {
    lead == "{who} moves to {place} in {to}, not {from}."
  } else {
    lead == "{who} leaves without the move to {place} that was planned for {from}."
  }
}

// A step that was only pushed along has no link of its own, and takes its neighbor's.
fn reason_at(reasons: [Reason], change: Change) -> Size {
  reasons.find_where(
    reason => reason.link?.child == change.child and reason.link?.step == change.step
  )
    else reasons.find_where(reason => reason.link?.child == change.child)
    else panic("a move has no reason")
}

fn change_text(plan: School, change: Change) -> Text {
  require plan.children[change.child].steps[change.step].month == change.to
  claim tells(result, plan, change)

  child = plan.children[change.child]
  (name, room) = (child_name(plan, child), plan.rooms[child.steps[change.step].room])
  (to, from) = (month_from(plan.first_month, change.to), month_from(plan.first_month, change.from))
  if child.is_enrolled(change.to) {
    "{name} moves to {room.name} in {to}, not {from}."
  } else {
    "{name} leaves without the move to {room.name} that was planned for {from}."
  }
}

fn purpose(reason: Reason, change: Change) -> Text {
  session = reason.trouble.session
  (name, room) = (name_at(reason.plan, change.child), reason.plan.rooms[session.room].name)
  if reason.trouble.fault == :too_young { return "{name} would have been too young for {room}." }
  if reason.trouble.fault == :too_old { return "{name} is outgrowing {room}." }

  for_whom = if reason.claimant is some(at) and at != change.child {
    " for {name_at(reason.plan, at)}"
  } else {
    ""
  }

  "That makes room{for_whom} in {room} on {session.weekday.label}s."
}

fn caveat(plan: School, change: Change) -> Text {
  if change.to >= plan.horizon() and plan.children[change.child].is_enrolled(change.to) {
    " It’s after this year, so places and ratios aren’t checked then."
  } else {
    ""
  }
}

pub fn blockage_lines(blockage: Blockage) -> List<Line> {
  var lines: List<Line> = []
  for at, reason in blockage.reasons {
    cause = if at > 0 { blockage.reasons[at - 1].link } else { none }
    lines.push(if cause is some(link) { knock_on(link, reason) } else { first_need(reason) })
  }

  lines + [
    match blockage.ending {
      :hindered(link, hindrance) => dead_end(blockage.plan, link, hindrance)
      :nobody_can_move => nobody_can_move
      :stranded(at) => Line {
        lead: "{name_at(blockage.plan, at)} has no move that would help.",
        detail: "The planner only changes a child’s dates, and never their rooms.",
      }
      :too_long => Line {
        lead: "The whole chain is too long.",
        detail: "The house rules allow {blockage.plan.longest_chain.with_noun("move", "moves")}.",
      }
    },
  ]
}

// How to get past the month at which "Why not" stops, if it falls between two rooms' ages. With no
// blockage, that's the month of the start.
pub fn age_advice(
  school: School,
  applicant: Applicant,
  start: Month,
  blockage: Blockage?,
) -> Text? {
  month = blockage?.stops_in else start
  if not start <= month < school.horizon() { return none }

  newcomer = blockage?.plan.children[school.children.size]
    else applicant.placed(school, start, usual_room(school, applicant.born, start))
  if not newcomer.is_enrolled(month) { return none }
  room = try room_to_extend(school.rooms, newcomer, month)
  "Moves are on the 1st. If your license lets {child_name(school, newcomer)} finish that month in {room.name}, raise its until age to {room.until_age + 1} months."
}

const nobody_can_move = Line {
  lead: "Nobody there has a move that would help.",
  detail: "The planner never changes a start or a leaving date.",
}

fn first_need(reason: Reason) -> Line {
  need = if reason.trouble.is_about_age() {
    "another room"
  } else if holder_of(reason) is some(holder) {
    "{holder}’s place"
  } else {
    "a place in {reason.plan.rooms[reason.trouble.session.room].name}"
  }

  Line { lead: "{claimant_of(reason)} needs {need}.", detail: trouble_text(reason) }
}

fn knock_on(cause: Link, reason: Reason) -> Line {
  if reason.trouble.is_about_age() { return first_need(reason) }

  session = reason.trouble.session
  (name, room) = (claimant_of(reason), reason.plan.rooms[session.room].name)
  wish = if cause.is_sooner() { "move until" } else { "stay longer unless" }
  whose = if holder_of(reason) is some(holder) { "That would be {holder}’s place. " } else { "" }

  Line {
    lead: "{name} can’t {wish} {room} has a {session.weekday.label} free.",
    detail: "{whose}{trouble_text(reason)}",
  }
}

fn claimant_of(reason: Reason) -> Text {
  name_at(reason.plan, reason.claimant else return "Somebody")
}

fn holder_of(reason: Reason) -> Text? {
  link = try reason.link
  if link.child == reason.claimant { none } else { name_at(reason.plan, link.child) }
}

fn trouble_text(reason: Reason) -> Text {
  session = reason.trouble.session
  (room, month) =
    (reason.plan.rooms[session.room], month_from(reason.plan.first_month, session.month))
  present = reason.plan.children.count(child => session.has(child)).with_noun("child", "children")
  crowd = "{room.name} would have {present} on {session.weekday.label}s in {month}"
  match reason.trouble.fault {
    :too_young => "{claimant_of(reason)} would be too young for {room.name} in {month}."
    :too_old => "{claimant_of(reason)} would be too old for {room.name} in {month}."
    :over_capacity => "{crowd}, and has {room.capacity.with_noun("place", "places")}."
    :over_ratio => "{crowd}. {staffing_text(reason.plan, session)}"
  }
}

fn staffing_text(plan: School, session: Session) -> Text {
  teachers = plan.rooms[session.room].teachers[Int(session.weekday)]
  if teachers == 0 { return "It has no teacher that day." }

  youngest = youngest_in(plan, session) else panic("an empty room can't be over its ratio")
  age = age_on(youngest.born, session.first_date())
  staff = teachers.with_noun("teacher", "teachers")
  places = staffed_places(plan, session, age)
  "With {child_name(plan, youngest)} there, at {age_text(age)}, {staff} can take {places}."
}

fn dead_end(plan: School, link: Link, hindrance: Hindrance) -> Line {
  (child, month) =
    (plan.children[link.child], month_from(plan.first_month, link.trouble.session.month))
  (from, to) =
    (plan.rooms[child.steps[link.step - 1].room], plan.rooms[child.steps[link.step].room])
  match hindrance {
    :promised => broken_promise(plan, link)
    :too_young => Line {
      lead: "{child_name(plan, child)} is too young for {to.name} in {month}.",
      detail: "It takes children from {age_text(to.from_age)}.",
    }
    :too_old => Line {
      lead: "{child_name(plan, child)} is too old to stay in {from.name} in {month}.",
      detail: "It takes children under {age_text(from.until_age)}.",
    }
    :fixed => nobody_can_move
  }
}

// The promise may be on the link's own step, or on one that it would push along.
fn broken_promise(plan: School, link: Link) -> Line {
  child = plan.children[link.child]
  found = if link.is_sooner() {
    child.steps[..link.step + 1].last_where(step => step.is_promised)
  } else {
    child.steps[link.step..].first_where(step => step.is_promised)
  }

  promise = found else panic("no promise is in the way")
  (room, month) = (plan.rooms[promise.room].name, month_from(plan.first_month, promise.month))
  Line {
    lead: "{child_name(plan, child)}’s move to {room} is promised for {month}.",
    detail: "Promised dates never move automatically.",
  }
}
