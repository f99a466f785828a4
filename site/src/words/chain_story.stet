// Tells a chain's moves in the director's words, both as it's suggested and once it's accepted.
import ../rules/chain { Chain, Change }
import ../rules/reasons { Reason }
import ../rules/school { School }
import ./line { Line }
import ./phrases { child_name, month_from, name_at }

// A line for each move, in the order in which they make room for each other.
pub fn chain_lines(chain: Chain, reasons: [Reason]) -> List<Line> {
  claim result.size == chain.changes().size and tells_every_move(result, chain)

  lines_for(chain.changes(), chain, reasons)
}

// The lines of an accepted chain, without any move that has since been undone or changed.
pub fn standing_lines(chain: Chain, reasons: [Reason], school: School) -> List<Line> {
  lines_for(chain.changes().filter(change => chain.still_stands(change, school)), chain, reasons)
}

fn lines_for(changes: [Change], chain: Chain, reasons: [Reason]) -> List<Line> {
  in_order = changes.sorted_by(change => reason_at(reasons, change))
  in_order.map(change => Line {
    lead: change_text(chain.after, change),
    detail: purpose(reasons[reason_at(reasons, change)], change) + caveat(chain.after, change),
  })
}

// Each date that differs between the chain's two plans has a line.
pub spec fn tells_every_move(lines: [Line], chain: Chain) -> Bool {
  every at, child in chain.before.children {
    every step, was in child.steps {
      now = chain.after.children[at].steps[step]
      change = Change { child: at, step, from: was.month, to: now.month }
      now == was or any line in lines { tells(line.lead, chain.after, change) }
    }
  }
}

// It says who, where and when, and only says that a child moves if they really do.
spec fn tells(lead: Str, plan: School, change: Change) -> Bool {
  child = plan.children[change.child]
  room = child.steps[change.step].room
  (who, place) = (child_name(plan, child), plan.rooms[room].name)
  (to, from) = (month_from(plan.first_month, change.to), month_from(plan.first_month, change.from))
  if child.room_in(change.to) == room {
    lead == "{who} moves to {place} in {to}, not {from}."
  } else {
    lead == "{who} leaves without the move to {place} that was planned for {from}."
  }
}

// A step that was only pushed along has no link of its own, and takes its neighbor's.
fn reason_at(reasons: [Reason], change: Change) -> Size {
  reasons.find_where(
    reason => reason.link?.child == change.child and reason.link?.step == change.step
  )
    else reasons.find_where(reason => reason.link?.child == change.child)
    else panic("a move has no reason")
}

fn change_text(plan: School, change: Change) -> Text {
  require plan.children[change.child].steps[change.step].month == change.to
  claim tells(result, plan, change)

  child = plan.children[change.child]
  (name, room) = (child_name(plan, child), plan.rooms[child.steps[change.step].room])
  (to, from) = (month_from(plan.first_month, change.to), month_from(plan.first_month, change.from))
  if child.is_enrolled(change.to) {
    "{name} moves to {room.name} in {to}, not {from}."
  } else {
    "{name} leaves without the move to {room.name} that was planned for {from}."
  }
}

fn purpose(reason: Reason, change: Change) -> Text {
  session = reason.trouble.session
  (name, room) = (name_at(reason.plan, change.child), reason.plan.rooms[session.room].name)
  if reason.trouble.fault == :too_young { return "{name} would have been too young for {room}." }
  if reason.trouble.fault == :too_old { return "{name} is outgrowing {room}." }

  for_whom = if reason.claimant is some(at) and at != change.child {
    " for {name_at(reason.plan, at)}"
  } else {
    ""
  }

  "That makes room{for_whom} in {room} on {session.weekday.label}s."
}

fn caveat(plan: School, change: Change) -> Text {
  if change.to >= plan.horizon() and plan.children[change.child].is_enrolled(change.to) {
    " It’s after this year, so places and ratios aren’t checked then."
  } else {
    ""
  }
}
