// Chooses the chain that "Why not" tells of a blocked start. reasons.stet follows it to its end.
import ./applicant { Applicant }
import ./calendar { Month }
import ./child { Child }
import ./detours { clear_a_path, clearest_path, has_detour }
import ./reasons { Blockage, blockage_of }
import ./school { LookAhead, Room, School }
import ./search { Search }
import ./verdicts { Solution, search_by_detour, search_with, ways_in }

// What stands in the way of a start that's blocked. It's none if no room suits the applicant's age.
pub fn blockage_for(school: School, applicant: Applicant, start: Month, open: Month) -> Blockage? {
  ways = ways_in(school, applicant, start, open)
  usual = try ways.first()
  newcomer = applicant.with_no_room_yet(school, start)
  if blockage_past_year(school, ways, newcomer, open) is some(blockage) { return blockage }

  var searches = ways.filter(way => first_room(way).until_age == first_room(usual).until_age)
  if has_detour(school, newcomer) and clearest_path(school, newcomer) is some(steps) {
    searches.push(search_with(school, Child { ..newcomer, steps }, open))
  }

  // A full room that she could go round isn't what blocks her, so tell the path that gets furthest.
  searches.map(search => blockage_of(search, [])).min_by(blockage => -blockage.stops_in)
}

// If any chain gets her through the year, then what blocks her comes after it: a look-ahead month,
// or a child's age. This goes on from the chain that gets her furthest.
fn blockage_past_year(school: School, ways: [Search], newcomer: Child, open: Month) -> Blockage? {
  var furthest: Solution? = none
  for look_ahead in 0..=school.look_ahead {
    furthest = way_through(school, copy ways, newcomer, open, look_ahead) else break
  }

  solution = try furthest
  blockage_of(solution.search, solution.links)
}

// A chain that gets her through this many look-ahead months, if other children's ages past the
// year don't count.
fn way_through(
  school: School,
  take ways: List<Search>,
  newcomer: Child,
  open: Month,
  look_ahead: LookAhead,
) -> Solution? {
  // Clearing a path tries rooms that she ends up not using, so its own links can't tell the story.
  others = Search { school, open }.with_look_ahead(look_ahead).ignoring_ages_past_year()
  if has_detour(others.school, newcomer) and clear_a_path(others, newcomer) is :found(links) {
    ways.push(search_by_detour(school, others.plan_after(links), newcomer, open))
  }

  for way in ways {
    if way.with_look_ahead(look_ahead).ignoring_ages_past_year().run() is :found(links) {
      return Solution { search: way, links }
    }
  }

  none
}

fn first_room(search: Search) -> Room {
  newcomer = search.school.children[search.newcomer else panic("a way in has a newcomer")]
  search.school.rooms[newcomer.steps[0].room]
}
