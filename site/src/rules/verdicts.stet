// Whether a new child can start in a given month.
import ./ages { suits, usual_room }
import ./applicant { Applicant }
import ./calendar { Month }
import ./chain { Chain }
import ./child { Child }
import ./detours { clear_a_path, clearest_path, has_detour }
import ./offers { Offer }
import ./reasons { reasons_for }
import ./school { School }
import ./search { Link, Search }

pub type Verdict = offer(Offer) | blocked | undecided

pub fn verdict_for(school: School, applicant: Applicant, start: Month, open: Month) -> Verdict {
  claim if result is :offer(offer) {
    offer.applicant == applicant
      and offer.start == start
      and offer.chain.before == school
      and offer.chain.open == open
  }

  if not open <= start < school.end_month() { return :blocked }
  if applicant.last_month is some(last) and last < start { return :blocked }

  var plans: List<(Search, List<Link>)> = [], gave_up = false
  for search in ways_in(school, applicant, start, open) {
    match search.run() {
      :found(links) => plans.push((search, links))
      :gave_up => gave_up = true
      :impossible => {}
    }
  }

  // She only leaves the usual rooms if that moves fewer children.
  usual_moves = plans.map(plan => plan.0.moves_changed(plan.1)).min()
  newcomer = applicant.as_newcomer(school, start, 0)
  if usual_moves != 0 and has_detour(school, newcomer) {
    longest_chain = usual_moves.map(moves => moves - 1) else school.longest_chain
    others = Search { school: School { ..school, longest_chain }, open }
    outcome = clear_a_path(others, newcomer)

    // That search covers the usual rooms too, so it has the last word on whether she's blocked.
    gave_up = outcome is :gave_up
    if outcome is :found(links) {
      plans.push((search_by_detour(school, others.plan_after(links), newcomer, open), links))
    }
  }

  (search, links) = plans.min_by(plan => plan.0.moves_changed(plan.1)) else {
    return if gave_up { :undecided } else { :blocked }
  }

  chain = Chain.checked(school, search.plan_after(links), open)
    else panic("the search's plan breaks a rule")
  offer = Offer.checked(applicant, start, chain, reasons_for(search, links))
    else panic("the search's plan isn't an offer for this child")
  :offer(offer)
}

// A search for each room that the applicant is the right age to start in, their usual room first.
pub fn ways_in(school: School, applicant: Applicant, start: Month, open: Month) -> List<Search> {
  usual = usual_room(school, applicant.born, start)
  var searches: List<Search> = []
  for at, room in school.rooms {
    newcomer = applicant.as_newcomer(school, start, at)
    if not suits(newcomer, room, start) { continue }
    searches.insert(
      if at == usual { 0 } else { searches.size },
      search_with(school, newcomer, open),
    )
  }

  searches
}

pub fn search_with(school: School, newcomer: Child, open: Month) -> Search {
  joined = School { ..school, children: school.children + [newcomer] }
  Search { school: joined, open, newcomer: school.children.size }
}

// The newcomer takes the path that's free in the `cleared` plan.
pub fn search_by_detour(school: School, cleared: School, newcomer: Child, open: Month) -> Search {
  steps = clearest_path(cleared, newcomer) else panic("no path was cleared")
  search_with(school, Child { ..newcomer, steps }, open)
}
