// The answer to a family's question: a verdict for every month that's left, and the choices in it.
import ./applicant { Applicant }
import ./calendar { Month, Weekday, months_from }
import ./child { Days }
import ./school { School }
import ./verdicts { verdict_for }

pub type Chance = works(moves: Size) | blocked | undecided

pub data Prospect { key month: Month, chance: Chance }

pub fn outlook_for(school: School, applicant: Applicant, open: Month) -> List<Prospect> {
  claim result.size == max(0, school.end_month() - open)
  claim every later, prospect in result { prospect.month == open + later }

  // No month is marked as working without an offer behind it, or as blocked if the search gave up.
  claim every prospect in result {
    verdict = verdict_for(school, applicant, prospect.month, open)
    match prospect.chance {
      :works(moves) => verdict is :offer(offer) and offer.chain.changes().size == moves
      :blocked => verdict is :blocked
      :undecided => verdict is :undecided
    }
  }

  months_from(open, school.end_month()).map(month => Prospect {
    month,
    chance: match verdict_for(school, applicant, month, open) {
      :offer(offer) => :works(offer.chain.changes().size)
      :blocked => :blocked
      :undecided => :undecided
    },
  })
}

pub fn earliest_start(outlook: [Prospect], wanted: Month) -> Month? {
  claim if result is some(start) {
    wanted <= start
      and any prospect in outlook { prospect.month == start and prospect.chance is :works(_) }
  }

  claim every prospect in outlook {
    if prospect.month >= wanted and prospect.chance is :works(_) {
      result is some(start) and start <= prospect.month
    }
  }

  first_month_where(outlook, wanted, chance => chance is :works(_))
}

pub fn earliest_without_moves(outlook: [Prospect], wanted: Month) -> Month? {
  first_month_where(outlook, wanted, chance => chance is :works(0))
}

// Whether the search gave up on a month that would have been sooner than the earliest start.
pub fn may_miss_a_start(outlook: [Prospect], wanted: Month) -> Bool {
  // A family hears "not until" just when each month that they'd wait through is blocked.
  claim result != every prospect in outlook {
    is_waited_through = prospect.month >= wanted
      and not (earliest_start(outlook, wanted) is some(start) and start <= prospect.month)
    if is_waited_through { prospect.chance == :blocked }
  }

  unsure = first_month_where(outlook, wanted, chance => chance == :undecided) else return false
  earliest = earliest_start(outlook, wanted) else return true
  unsure < earliest
}

fn first_month_where(outlook: [Prospect], from: Month, matches: fn(Chance) -> Bool) -> Month? {
  outlook
    .filter(prospect => prospect.month >= from and matches(prospect.chance))
    .map(prospect => prospect.month)
    .min()
}

// The weeks that would work from this month, if the family swapped one of their days for another.
pub fn other_days(school: School, applicant: Applicant, start: Month, open: Month) -> List<Days> {
  var found: List<Days> = []
  for dropped in applicant.days {
    for added in Weekday.all.filter(weekday => not applicant.days.has(weekday)) {
      days: Days = Weekday.all.filter(
        weekday => weekday == added or (weekday != dropped and applicant.days.has(weekday))
      )
      if verdict_for(school, Applicant { ..applicant, days }, start, open) is :offer(_) {
        found.push(days)
      }
    }
  }

  found
}
