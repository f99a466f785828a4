// The child who's being tried. Every answer is worked out from the plan as it stands, so none of
// them can be out of date.
import time { Date }
import unicode
import ../rules/calendar { Month, Weekday, first_of }
import ../rules/child { Birthday, Days, Name }
import ../rules/offers { Applicant, blockage_for }
import ../rules/outlook { Prospect, offers_from, other_days, outlook_for }
import ../rules/reasons { Blockage }
import ./plan

// The form, as far as it's been filled in.
pub data Inquiry { name: Text, born: Date?, days: List<Weekday>, wanted: Month }

// The page opens on a question: can a two-year-old come on Mondays and Thursdays from October?
pub var inquiry = Inquiry {
  name: "Juno",
  born: Date { ..first_of(plan.school.first_month - 25), day: 14 },
  days: [:monday, :thursday],
  wanted: plan.school.first_month + 1,
}

pub fn ask(take next: Inquiry) { @inquiry = next }

// The year may have moved on since the month was chosen.
pub live wanted: Month = min(max(@inquiry.wanted, plan.open), plan.school.end_month() - 1)

pub live applicant = applicant_in(@inquiry)

// The form keeps its question after an offer is accepted, so that Undo brings the offer back.
pub live enrolled = plan.school.children.first_where(
  child => child.name == @applicant?.name and child.born == @applicant?.born
)

live can_offer = @enrolled is none and not plan.has_trouble

pub live outlook: List<Prospect> = if @can_offer and @applicant is some(applicant) {
  outlook_for(plan.school, applicant, plan.open)
} else {
  []
}

pub live verdict = @outlook.first_where(prospect => prospect.month == @wanted)?.verdict

live offers = offers_from(@outlook, @wanted)
pub live offer = @offers.first()
pub live first_without_moves = @offers.first_where(offer => offer.chain.changes().is_empty())?.start

pub live blockage: Blockage? = if @applicant is some(applicant) and @verdict is some(:blocked) {
  blockage_for(plan.school, applicant, @wanted, plan.open)
} else {
  none
}

pub live alternatives: List<Days> = if @applicant is some(applicant)
    and @verdict is some(:blocked) {
  other_days(plan.school, applicant, @wanted, plan.open)
} else {
  []
}

fn applicant_in(form: Inquiry) -> Applicant? {
  Applicant {
    name: Name.of(unicode.trim(form.name)) else "New child",
    born: try Birthday.of(try form.born),
    days: try Days.of(form.days),
  }
}
