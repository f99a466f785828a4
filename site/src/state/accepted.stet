// The chains that have been accepted, whose moves the director still has to tell families about.
// The latest offer and the latest mend are each kept until the next of their kind, or a reload.
// What's left to tell of either is worked out from the plan, so it follows edits, Undo and Redo.
import ../rules/child { Child }
import ../rules/identity { Identity }
import ../rules/offers { Offer }
import ../rules/problems { Mend }
import ../words/chain_story { standing_lines }
import ../words/line { Line }
import ../words/offer_story { standing_offer_lines }
import ./plan

var latest_mend: Mend? = none
var latest_offer: Offer? = none
var newcomers_identity: Identity? = none

pub fn keep_mend(mend: Mend) { @latest_mend = mend }

pub fn keep_offer(offer: Offer) {
  @latest_offer = offer
  @newcomers_identity = Identity(offer.newcomer())
}

// The offer's newcomer as she is now. It's none while she's undone or removed.
pub live newcomer: Child? = @newcomers_identity?.child_in(plan.school)

task follow_newcomer {
  restart on @newcomer
  if edit @newcomers_identity is some(identity) { identity.follow(plan.school) }
}

// The mend's moves that the plan still has.
pub fn mend_moves() -> List<Line> {
  mend = @latest_mend else return []
  standing_lines(mend.chain, mend.reasons, plan.school)
}

// The same for the offer, if it was this child's.
pub fn offer_moves(child: Child) -> List<Line> {
  standing_offer_lines(offer_for(child) else return [], child, plan.school)
}

// This child's offer, if the plan is just as it left it, so that all it says is still true.
pub fn intact_offer(child: Child) -> Offer? {
  offer = try offer_for(child)
  if offer.chain.after == plan.school { offer } else { none }
}

fn offer_for(child: Child) -> Offer? {
  if @newcomer == child { @latest_offer } else { none }
}
