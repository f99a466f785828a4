// Tells "Why not" in the director's words: the blocked chain, and any advice about ages.
import ../rules/ages { room_to_extend, usual_room }
import ../rules/applicant { Applicant }
import ../rules/calendar { Month, age_on }
import ../rules/reasons { Blockage, Reason }
import ../rules/school { School }
import ../rules/search { Hindrance, Link }
import ../rules/sessions { Session, staffed_places, youngest_in }
import ./line { Line }
import ./phrases { age_text, child_name, month_from, name_at }

pub fn blockage_lines(blockage: Blockage) -> List<Line> {
  var lines: List<Line> = []
  for at, reason in blockage.reasons {
    cause = if at > 0 { blockage.reasons[at - 1].link } else { none }
    lines.push(if cause is some(link) { knock_on(link, reason) } else { first_need(reason) })
  }

  lines + [
    match blockage.ending {
      :hindered(link, hindrance) => dead_end(blockage.plan, link, hindrance)
      :nobody_can_move => nobody_can_move
      :stranded(at) => Line {
        lead: "{name_at(blockage.plan, at)} has no move that would help.",
        detail: "The planner only changes a child’s dates, and never their rooms.",
      }
      :too_long => Line {
        lead: "The whole chain is too long.",
        detail: "The house rules allow {blockage.plan.longest_chain.with_noun("move", "moves")}.",
      }
    },
  ]
}

// How to get past the month at which "Why not" stops, if it falls between two rooms' ages. With no
// blockage, that's the month of the start.
pub fn age_advice(
  school: School,
  applicant: Applicant,
  start: Month,
  blockage: Blockage?,
) -> Text? {
  month = blockage?.stops_in else start
  if not start <= month < school.horizon() { return none }

  newcomer = blockage?.plan.children[school.children.size]
    else applicant.placed(school, start, usual_room(school, applicant.born, start))
  if not newcomer.is_enrolled(month) { return none }
  room = try room_to_extend(school.rooms, newcomer, month)
  "Moves are on the 1st. If your license lets {child_name(school, newcomer)} finish that month in {room.name}, raise its until age to {room.until_age + 1} months."
}

const nobody_can_move = Line {
  lead: "Nobody there has a move that would help.",
  detail: "The planner never changes a start or a leaving date.",
}

fn first_need(reason: Reason) -> Line {
  need = if reason.trouble.is_about_age() {
    "another room"
  } else if holder_of(reason) is some(holder) {
    "{holder}’s place"
  } else {
    "a place in {reason.plan.rooms[reason.trouble.session.room].name}"
  }

  Line { lead: "{claimant_of(reason)} needs {need}.", detail: trouble_text(reason) }
}

fn knock_on(cause: Link, reason: Reason) -> Line {
  if reason.trouble.is_about_age() { return first_need(reason) }

  session = reason.trouble.session
  (name, room) = (claimant_of(reason), reason.plan.rooms[session.room].name)
  wish = if cause.is_sooner() { "move until" } else { "stay longer unless" }
  whose = if holder_of(reason) is some(holder) { "That would be {holder}’s place. " } else { "" }

  Line {
    lead: "{name} can’t {wish} {room} has a {session.weekday.label} free.",
    detail: "{whose}{trouble_text(reason)}",
  }
}

fn claimant_of(reason: Reason) -> Text {
  name_at(reason.plan, reason.claimant else return "Somebody")
}

fn holder_of(reason: Reason) -> Text? {
  link = try reason.link
  if link.child == reason.claimant { none } else { name_at(reason.plan, link.child) }
}

fn trouble_text(reason: Reason) -> Text {
  session = reason.trouble.session
  (room, month) =
    (reason.plan.rooms[session.room], month_from(reason.plan.first_month, session.month))
  present = reason.plan.children.count(child => session.has(child)).with_noun("child", "children")
  crowd = "{room.name} would have {present} on {session.weekday.label}s in {month}"
  match reason.trouble.fault {
    :too_young => "{claimant_of(reason)} would be too young for {room.name} in {month}."
    :too_old => "{claimant_of(reason)} would be too old for {room.name} in {month}."
    :over_capacity => "{crowd}, and has {room.capacity.with_noun("place", "places")}."
    :over_ratio => "{crowd}. {staffing_text(reason.plan, session)}"
  }
}

fn staffing_text(plan: School, session: Session) -> Text {
  teachers = plan.rooms[session.room].teachers[Int(session.weekday)]
  if teachers == 0 { return "It has no teacher that day." }

  youngest = youngest_in(plan, session) else panic("an empty room can't be over its ratio")
  age = age_on(youngest.born, session.first_date())
  staff = teachers.with_noun("teacher", "teachers")
  places = staffed_places(plan, session, age)
  "With {child_name(plan, youngest)} there, at {age_text(age)}, {staff} can take {places}."
}

fn dead_end(plan: School, link: Link, hindrance: Hindrance) -> Line {
  (child, month) =
    (plan.children[link.child], month_from(plan.first_month, link.trouble.session.month))
  (from, to) =
    (plan.rooms[child.steps[link.step - 1].room], plan.rooms[child.steps[link.step].room])
  match hindrance {
    :promised => broken_promise(plan, link)
    :too_young => Line {
      lead: "{child_name(plan, child)} is too young for {to.name} in {month}.",
      detail: "It takes children from {age_text(to.from_age)}.",
    }
    :too_old => Line {
      lead: "{child_name(plan, child)} is too old to stay in {from.name} in {month}.",
      detail: "It takes children under {age_text(from.until_age)}.",
    }
    :fixed => nobody_can_move
  }
}

// The promise may be on the link's own step, or on one that it would push along.
fn broken_promise(plan: School, link: Link) -> Line {
  child = plan.children[link.child]
  found = if link.is_sooner() {
    child.steps[..link.step + 1].last_where(step => step.is_promised)
  } else {
    child.steps[link.step..].first_where(step => step.is_promised)
  }

  promise = found else panic("no promise is in the way")
  (room, month) = (plan.rooms[promise.room].name, month_from(plan.first_month, promise.month))
  Line {
    lead: "{child_name(plan, child)}’s move to {room} is promised for {month}.",
    detail: "Promised dates never move automatically.",
  }
}
