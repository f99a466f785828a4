// The gate that every start goes through. The page can only offer an Offer, and only
// `Offer.checked` makes one.
import ./ages { only_moves_up, suits_look_ahead_rooms }
import ./applicant { Applicant }
import ./calendar { Month }
import ./chain { Chain }
import ./child { Child }
import ./daily { is_right_age }
import ./reasons { Reason }

// Being a Chain, an offer's plan keeps every rule.
pub type Offer {
  pub readonly applicant: Applicant,
  pub readonly start: Month,
  pub readonly chain: Chain,
  pub readonly reasons: List<Reason>,
}
  claim enrolls(@chain, @applicant, @start)
  claim only_moves_up(@chain.after.rooms, @chain.after.children[@chain.before.children.size].steps)
  claim suits_look_ahead_rooms(@chain.after, @chain.after.children[@chain.before.children.size])

// The chain adds just this child, on all of their days, from a month that's still ahead.
fn enrolls(chain: Chain, applicant: Applicant, start: Month) -> Bool {
  if chain.after.children.size != chain.before.children.size + 1 { return false }
  added = chain.after.children[chain.before.children.size]
  (added.name == applicant.name and added.born == applicant.born and added.days == applicant.days)
    and (added.steps[0].month == start
      and added.last_month == applicant.last_month_at(chain.before))
    and added.is_enrolled(start)
    and chain.open <= start < chain.after.end_month()
}

pub fn Offer.checked(
  applicant: Applicant,
  start: Month,
  chain: Chain,
  reasons: List<Reason>,
) -> Offer? {
  claim if result is some(offer) {
    offer.applicant == applicant and offer.start == start and offer.chain == chain
  }

  if not enrolls(chain, applicant, start) { return none }
  added = chain.after.children[chain.before.children.size]
  if not only_moves_up(chain.after.rooms, added.steps) { return none }
  if not suits_look_ahead_rooms(chain.after, added) { return none }
  Offer { applicant, start, chain, reasons }
}

pub fn Offer.newcomer(self) -> Child { @chain.after.children[@chain.before.children.size] }

// This doesn't use the checks that an Offer claims, so a slip in any of them breaks it.
pub proof fn a_family_gets_what_it_asked_for(offer: Offer) {
  spec school = offer.chain.before
  spec child = offer.newcomer()
  claim offer.chain.after.children[school.children.size..] == [child]
  spec asked = offer.applicant
  claim child.name == asked.name and child.born == asked.born and child.days == asked.days
  claim offer.chain.open <= offer.start < school.first_month + 12
  claim child.is_enrolled(offer.start)
  claim every month: Month {
    child.is_enrolled(month) == (offer.start <= month <= (child.last_month else month))
  }

  // She leaves when her family said, or else only before a look-ahead month that no room suits.
  claim if asked.last_month is not none { child.last_month == asked.last_month }
  claim if asked.last_month is none and child.last_month is some(last) {
    school.first_month + 12 <= last + 1 < school.first_month + 12 + school.look_ahead
      and every room in school.rooms { not is_right_age(child, room, last + 1) }
  }

  claim every at in 1..child.steps.size {
    (left, joined) = (child.steps[at - 1].room, child.steps[at].room)
    left < joined and school.rooms[left].until_age < school.rooms[joined].until_age
  }

  claim every month in school.first_month + 12..school.first_month + 12 + school.look_ahead {
    if child.room_in(month) is some(room) { is_right_age(child, school.rooms[room], month) }
  }
}
