// Whether a new child can start in a given month.
import ./ages { suits, usual_room }
import ./applicant { Applicant }
import ./calendar { Month }
import ./chain { Chain }
import ./child { Child }
import ./detours { clear_a_path, clearest_path, has_detour }
import ./offers { Offer }
import ./reasons { reasons_for }
import ./school { ChainLength, School }
import ./search { Link, Search }

pub type Verdict = offer(Offer) | blocked | undecided

pub fn verdict_for(school: School, applicant: Applicant, start: Month, open: Month) -> Verdict {
  claim if result is :offer(offer) {
    offer.applicant == applicant
      and offer.start == start
      and offer.chain.before == school
      and offer.chain.open == open
  }

  if not open <= start < school.end_month() { return :blocked }
  if applicant.last_month is some(last) and last < start { return :blocked }

  match best_attempt(school, applicant, start, open) {
    :solved(solution) => :offer(solution.as_offer(school, applicant, start, open))
    :impossible => :blocked
    :gave_up => :undecided
  }
}

// A search that has the newcomer on one path, and the links that make room for her on it.
pub data Solution { search: Search, links: List<Link> }

fn Solution.moves(self) -> Int { @search.moves_changed(@links) }

// The search isn't trusted, so what it found goes through both gates.
fn Solution.as_offer(
  self,
  school: School,
  applicant: Applicant,
  start: Month,
  open: Month,
) -> Offer {
  claim result.applicant == applicant and result.start == start
  claim result.chain.before == school and result.chain.open == open

  chain = Chain.checked(school, @search.plan_after(@links), open)
    else panic("the search's plan breaks a rule")
  Offer.checked(applicant, start, chain, reasons_for(@search, @links))
    else panic("the search's plan isn't an offer for this child")
}

type Attempt = solved(Solution) | impossible | gave_up

// She only leaves the usual rooms if that moves fewer children.
fn best_attempt(school: School, applicant: Applicant, start: Month, open: Month) -> Attempt {
  usual = by_usual_rooms(school, applicant, start, open)
  most_moves = if usual is :solved(solution) { solution.moves() - 1 } else { school.longest_chain }
  newcomer = applicant.with_no_room_yet(school, start)
  if most_moves < 0 or not has_detour(school, newcomer) { return usual }

  // This covers the usual rooms too, so it has the last word on whether she's blocked.
  detour = by_detour(school, newcomer, open, most_moves)
  if usual is :solved(_) and detour is not :solved(_) { usual } else { detour }
}

// The fewest moves, from any room that she could start in and on through the usual ones.
fn by_usual_rooms(school: School, applicant: Applicant, start: Month, open: Month) -> Attempt {
  var solutions: List<Solution> = [], gave_up = false
  for search in ways_in(school, applicant, start, open) {
    match search.run() {
      :found(links) => solutions.push(Solution { search, links })
      :gave_up => gave_up = true
      :impossible => {}
    }
  }

  if solutions.min_by(solution => solution.moves()) is some(best) { return :solved(best) }
  if gave_up { :gave_up } else { :impossible }
}

fn by_detour(school: School, newcomer: Child, open: Month, most_moves: ChainLength) -> Attempt {
  others = Search { school: School { ..school, longest_chain: most_moves }, open }
  match clear_a_path(others, newcomer) {
    :found(links) => {
      search = search_by_detour(school, others.plan_after(links), newcomer, open)
      :solved(Solution { search, links })
    }
    :impossible => :impossible
    :gave_up => :gave_up
  }
}

// A search for each room that the applicant is the right age to start in, their usual room first.
pub fn ways_in(school: School, applicant: Applicant, start: Month, open: Month) -> List<Search> {
  usual = usual_room(school, applicant.born, start)
  var searches: List<Search> = []
  for at, room in school.rooms {
    newcomer = applicant.as_newcomer(school, start, at)
    if not suits(newcomer, room, start) { continue }
    searches.insert(
      if at == usual { 0 } else { searches.size },
      search_with(school, newcomer, open),
    )
  }

  searches
}

pub fn search_with(school: School, newcomer: Child, open: Month) -> Search {
  joined = School { ..school, children: school.children + [newcomer] }
  Search { school: joined, open, newcomer: school.children.size }
}

// The newcomer takes the path that's free in the `cleared` plan.
pub fn search_by_detour(school: School, cleared: School, newcomer: Child, open: Month) -> Search {
  steps = clearest_path(cleared, newcomer) else panic("no path was cleared")
  search_with(school, Child { ..newcomer, steps }, open)
}
