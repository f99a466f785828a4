// The answer to a family's question: a verdict for every month that's left, and the choices in it.
import ./calendar { Month, Weekday, months_from }
import ./child { Days }
import ./offers { Applicant, Offer, Verdict, verdict_for }
import ./school { School }

pub data Prospect { key month: Month, verdict: Verdict }

pub fn outlook_for(school: School, applicant: Applicant, open: Month) -> List<Prospect> {
  months_from(open, school.end_month())
    .map(month => Prospect { month, verdict: verdict_for(school, applicant, month, open) })
}

// The offers for this month and later ones, with the earliest first.
pub fn offers_from(outlook: [Prospect], wanted: Month) -> List<Offer> {
  var offers: List<Offer> = []
  for prospect in outlook {
    if prospect.month >= wanted and prospect.verdict is :offer(offer) { offers.push(offer) }
  }

  offers
}

// The weeks that would work from this month, if the family swapped one of their days for another.
pub fn other_days(school: School, applicant: Applicant, start: Month, open: Month) -> List<Days> {
  var found: List<Days> = []
  for dropped in applicant.days {
    for added in Weekday.all.filter(weekday => not applicant.days.has(weekday)) {
      days: Days = Weekday.all.filter(
        weekday => weekday == added or (weekday != dropped and applicant.days.has(weekday))
      )
      if verdict_for(school, Applicant { ..applicant, days }, start, open) is :offer(_) {
        found.push(days)
      }
    }
  }

  found
}
