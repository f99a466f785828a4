// The child who's being tried. Every answer is worked out from the plan as it stands, so none of
// them can be out of date.
import time { Date }
import unicode
import ../rules/applicant { Applicant }
import ../rules/calendar { Month, Weekday, first_of }
import ../rules/child { Birthday, Child, Days, Name }
import ../rules/offers { Offer }
import ../rules/outlook {
  Prospect, earliest_start, earliest_without_moves, may_miss_a_start, other_days, outlook_for,
}
import ../rules/reasons { Blockage }
import ../rules/verdicts { verdict_for }
import ../rules/why_not { blockage_for }
import ./accepted
import ./plan

const unnamed = "New child"

// The form, as far as it's been filled in.
pub data Inquiry {
  name: Text,
  born: Date?,
  days: List<Weekday>,
  wanted: Month,
  last_month: Month? = none,
}

// The page opens on a question: can a two-year-old come on Mondays and Thursdays from October?
pub var inquiry = Inquiry {
  name: "Juno",
  born: Date { ..first_of(plan.school.first_month - 25), day: 14 },
  days: [:monday, :thursday],
  wanted: plan.school.first_month + 1,
}

pub fn ask(take next: Inquiry) {
  if who_is_in(next) != who_is_in(@inquiry) { @is_about_newcomer = false }
  @inquiry = next
}

fn who_is_in(form: Inquiry) -> (Text, Date?) {
  (unicode.name_key(unicode.trim(form.name)), form.born)
}

// What a child with no name is called. It stays the same once they're accepted.
var stand_in = unused_name()

pub fn try_another() {
  @is_about_newcomer = false
  @inquiry.name = ""
  @inquiry.last_month = none
  @stand_in = unused_name()
}

fn unused_name() -> Name {
  taken = Set.of(plan.school.children.map(child => unicode.name_key(child.name)))
  var name: Name = unnamed, number = 1
  while taken.has(unicode.name_key(name)) {
    number += 1
    name = "{unnamed} {number}"
  }

  name
}

// The year may have moved on since the month was chosen.
pub live wanted: Month = min(max(@inquiry.wanted, plan.open), plan.school.end_month() - 1)

// It may have moved past the last month too, which is then no longer set.
pub live last_month: Month? = if @inquiry.last_month is some(last) and @wanted <= last {
  last
} else {
  none
}

pub live applicant = applicant_in(Inquiry { ..@inquiry, last_month: @last_month }, @stand_in)

// The child whom the form is about, if they already have a place, and so get no offer. The form
// keeps its question after an offer is accepted, so that Undo brings the offer back.
pub live on_timetable: Child? = if @is_about_newcomer and accepted.newcomer is some(newcomer) {
  newcomer
} else {
  @matching_child
}

live matching_child = @applicant?.enrolled_as(plan.school, @wanted)

// A correction may leave the form with the accepted newcomer's old name or birthday. So once it has
// matched her, it's about her until it's given someone else.
var is_about_newcomer = false

task notice_newcomer {
  restart on accepted.newcomer, @matching_child
  if accepted.newcomer is not none and accepted.newcomer == @matching_child {
    @is_about_newcomer = true
  }
}

// A name makes no difference to what fits, so typing one doesn't search the whole year again.
live nameless = @applicant.map(applicant => Applicant { ..applicant, name: unnamed })
live can_offer = @on_timetable is none and not plan.has_trouble

pub live outlook: List<Prospect> = if @can_offer and @nameless is some(nameless) {
  outlook_for(plan.school, nameless, plan.open)
} else {
  []
}

live earliest = earliest_start(@outlook, @wanted)

pub live chance = @outlook.first_where(prospect => prospect.month == @wanted)?.chance
pub live first_without_moves = earliest_without_moves(@outlook, @wanted)
pub live is_unsure = may_miss_a_start(@outlook, @wanted)

pub live offer: Offer? = if @applicant is some(applicant)
    and @earliest is some(start)
    and verdict_for(plan.school, applicant, start, plan.open) is :offer(found) {
  found
} else {
  none
}

pub live blockage: Blockage? = if @applicant is some(applicant) and @chance is some(:blocked) {
  blockage_for(plan.school, applicant, @wanted, plan.open)
} else {
  none
}

pub live alternatives: List<Days> = if @nameless is some(nameless) and @chance is some(:blocked) {
  other_days(plan.school, nameless, @wanted, plan.open)
} else {
  []
}

fn applicant_in(form: Inquiry, default_name: Name) -> Applicant? {
  Applicant {
    name: Name.of(unicode.trim(form.name)) else default_name,
    born: try Birthday.of(try form.born),
    days: try Days.of(form.days),
    last_month: form.last_month,
  }
}
