// The answer to a family's question: a verdict for every month that's left, and the choices in it.
import ./calendar { Month, Weekday, months_from }
import ./child { Days }
import ./offers { Applicant, verdict_for }
import ./school { School }

pub type Chance = works(moves: Size) | blocked | undecided

pub data Prospect { key month: Month, chance: Chance }

pub fn outlook_for(school: School, applicant: Applicant, open: Month) -> List<Prospect> {
  months_from(open, school.end_month()).map(month => Prospect {
    month,
    chance: match verdict_for(school, applicant, month, open) {
      :offer(offer) => :works(offer.chain.changes().size)
      :blocked => :blocked
      :undecided => :undecided
    },
  })
}

// The weeks that would work from this month, if the family swapped one of their days for another.
pub fn other_days(school: School, applicant: Applicant, start: Month, open: Month) -> List<Days> {
  var found: List<Days> = []
  for dropped in applicant.days {
    for added in Weekday.all.filter(weekday => not applicant.days.has(weekday)) {
      days: Days = Weekday.all.filter(
        weekday => weekday == added or (weekday != dropped and applicant.days.has(weekday))
      )
      if verdict_for(school, Applicant { ..applicant, days }, start, open) is :offer(_) {
        found.push(days)
      }
    }
  }

  found
}
