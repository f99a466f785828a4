// Whether a new child can start in a given month.
import unicode
import ./ages { only_moves_up, suits, suits_look_ahead_rooms, usual_path, usual_room }
import ./calendar { Month, age_on, last_date }
import ./chain { Chain }
import ./child { Birthday, Child, Days, Name }
import ./daily { is_right_age }
import ./detours { clear_a_path, clearest_path, has_detour }
import ./reasons { Blockage, Reason, blockage_of, reasons_for }
import ./school { LookAhead, Room, School }
import ./search { Link, Search }

pub data Applicant { name: Name, born: Birthday, days: Days, last_month: Month? = none }

// The last month that the family gave. With none, it's the month before any look-ahead month in
// which the child is too old for every room.
pub fn Applicant.last_month_at(self, school: School) -> Month? {
  claim if @last_month is not none { result == @last_month }

  // She's only made to leave for a look-ahead month, once no room would have her, and no sooner.
  claim if @last_month is none and result is some(last) {
    school.end_month() <= last + 1 < school.horizon() and @has_outgrown(school, last + 1)
  }

  claim every month in school.end_month()..school.horizon() {
    if @last_month is none and @has_outgrown(school, month) {
      result is some(last) and last < month
    }
  }

  if @last_month is not none { return @last_month }
  for month in school.end_month()..school.horizon() {
    if @has_outgrown(school, month) { return month - 1 }
  }

  none
}

fn Applicant.has_outgrown(self, school: School, month: Month) -> Bool {
  oldest = @days.map(weekday => age_on(@born, last_date(month, weekday)))
  school.rooms.all(room => oldest.any(age => age >= room.until_age))
}

// Being a Chain, an offer's plan keeps every rule.
pub type Offer {
  pub readonly applicant: Applicant,
  pub readonly start: Month,
  pub readonly chain: Chain,
  pub readonly reasons: List<Reason>,
}
  claim enrolls(@chain, @applicant, @start)
  claim only_moves_up(@chain.after.rooms, @chain.after.children[@chain.before.children.size].steps)
  claim suits_look_ahead_rooms(@chain.after, @chain.after.children[@chain.before.children.size])

// The chain adds just this child, on all of their days, from a month that's still ahead.
fn enrolls(chain: Chain, applicant: Applicant, start: Month) -> Bool {
  if chain.after.children.size != chain.before.children.size + 1 { return false }
  added = chain.after.children[chain.before.children.size]
  (added.name == applicant.name and added.born == applicant.born and added.days == applicant.days)
    and (added.steps[0].month == start
      and added.last_month == applicant.last_month_at(chain.before))
    and added.is_enrolled(start)
    and chain.open <= start < chain.after.end_month()
}

pub fn Offer.newcomer(self) -> Child { @chain.after.children[@chain.before.children.size] }

// This doesn't use the checks that an Offer claims, so a slip in any of them breaks it.
pub proof fn a_family_gets_what_it_asked_for(offer: Offer) {
  spec school = offer.chain.before
  spec child = offer.newcomer()
  claim offer.chain.after.children[school.children.size..] == [child]
  spec asked = offer.applicant
  claim child.name == asked.name and child.born == asked.born and child.days == asked.days
  claim offer.chain.open <= offer.start < school.first_month + 12
  claim child.is_enrolled(offer.start)
  claim every month: Month {
    child.is_enrolled(month) == (offer.start <= month <= (child.last_month else month))
  }

  // She leaves when her family said, or else only before a look-ahead month that no room suits.
  claim if asked.last_month is not none { child.last_month == asked.last_month }
  claim if asked.last_month is none and child.last_month is some(last) {
    school.first_month + 12 <= last + 1 < school.first_month + 12 + school.look_ahead
      and every room in school.rooms { not is_right_age(child, room, last + 1) }
  }

  claim every at in 1..child.steps.size {
    (left, joined) = (child.steps[at - 1].room, child.steps[at].room)
    left < joined and school.rooms[left].until_age < school.rooms[joined].until_age
  }

  claim every month in school.first_month + 12..school.first_month + 12 + school.look_ahead {
    if child.room_in(month) is some(room) { is_right_age(child, school.rooms[room], month) }
  }
}

pub type Verdict = offer(Offer) | blocked | undecided

pub fn verdict_for(school: School, applicant: Applicant, start: Month, open: Month) -> Verdict {
  claim if result is :offer(offer) {
    offer.applicant == applicant
      and offer.start == start
      and offer.chain.before == school
      and offer.chain.open == open
  }

  if not open <= start < school.end_month() { return :blocked }
  if applicant.last_month is some(last) and last < start { return :blocked }

  var plans: List<(Search, List<Link>)> = [], gave_up = false
  for search in ways_in(school, applicant, start, open) {
    match search.run() {
      :found(links) => plans.push((search, links))
      :gave_up => gave_up = true
      :impossible => {}
    }
  }

  // She only leaves the usual rooms if that moves fewer children.
  usual_moves = plans.map(plan => plan.0.moves_changed(plan.1)).min()
  newcomer = applicant.as_newcomer(school, start, 0)
  if usual_moves != 0 and has_detour(school, newcomer) {
    longest_chain = usual_moves.map(moves => moves - 1) else school.longest_chain
    others = Search { school: School { ..school, longest_chain }, open }
    outcome = clear_a_path(others, newcomer)

    // That search covers the usual rooms too, so it has the last word on whether she's blocked.
    gave_up = outcome is :gave_up
    if outcome is :found(links) {
      plans.push((search_by_detour(school, others.plan_after(links), newcomer, open), links))
    }
  }

  (search, links) = plans.min_by(plan => plan.0.moves_changed(plan.1)) else {
    return if gave_up { :undecided } else { :blocked }
  }

  chain = Chain.checked(school, search.plan_after(links), open)
    else panic("the search's plan breaks a rule")
  if not enrolls(chain, applicant, start) { panic("the search's plan has the wrong newcomer") }
  added = chain.after.children[school.children.size]
  if not only_moves_up(school.rooms, added.steps) { panic("the newcomer's path doesn't move up") }
  if not suits_look_ahead_rooms(chain.after, added) {
    panic("a look-ahead room doesn't suit the newcomer")
  }

  :offer(Offer { applicant, start, chain, reasons: reasons_for(search, links) })
}

// What stands in the way of a start that's blocked. It's none if no room suits the applicant's age.
pub fn blockage_for(school: School, applicant: Applicant, start: Month, open: Month) -> Blockage? {
  ways = ways_in(school, applicant, start, open)
  usual = try ways.first()
  newcomer = applicant.as_newcomer(school, start, 0)
  if blockage_past_year(school, ways, newcomer, open) is some(blockage) { return blockage }

  var searches = ways.filter(way => first_room(way).until_age == first_room(usual).until_age)
  if has_detour(school, newcomer) and clearest_path(school, newcomer) is some(steps) {
    searches.push(search_with(school, Child { ..newcomer, steps }, open))
  }

  // A full room that she could go round isn't what blocks her, so tell the path that gets furthest.
  searches.map(search => blockage_of(search, [])).min_by(blockage => -blockage.stops_in)
}

// If any chain gets her through the year, then what blocks her comes after it: a look-ahead month,
// or a child's age. This goes on from the chain that gets her furthest.
fn blockage_past_year(school: School, ways: [Search], newcomer: Child, open: Month) -> Blockage? {
  var furthest: (Search, List<Link>)? = none
  for look_ahead in 0..=school.look_ahead {
    furthest = way_through(school, copy ways, newcomer, open, look_ahead) else break
  }

  (way, links) = try furthest
  blockage_of(way, links)
}

// A chain that gets her through this many look-ahead months, if other children's ages past the
// year don't count.
fn way_through(
  school: School,
  take ways: List<Search>,
  newcomer: Child,
  open: Month,
  look_ahead: LookAhead,
) -> (Search, List<Link>)? {
  // Clearing a path tries rooms that she ends up not using, so its own links can't tell the story.
  others = Search { school, open }.with_look_ahead(look_ahead).ignoring_ages_past_year()
  if has_detour(others.school, newcomer) and clear_a_path(others, newcomer) is :found(links) {
    ways.push(search_by_detour(school, others.plan_after(links), newcomer, open))
  }

  for way in ways {
    if way.with_look_ahead(look_ahead).ignoring_ages_past_year().run() is :found(links) {
      return (way, links)
    }
  }

  none
}

fn first_room(search: Search) -> Room {
  newcomer = search.school.children[search.newcomer else panic("a way in has a newcomer")]
  search.school.rooms[newcomer.steps[0].room]
}

// A search for each room that the applicant is the right age to start in, their usual room first.
pub fn ways_in(school: School, applicant: Applicant, start: Month, open: Month) -> List<Search> {
  usual = usual_room(school, applicant.born, start)
  var searches: List<Search> = []
  for at, room in school.rooms {
    newcomer = applicant.as_newcomer(school, start, at)
    if not suits(newcomer, room, start) { continue }
    searches.insert(
      if at == usual { 0 } else { searches.size },
      search_with(school, newcomer, open),
    )
  }

  searches
}

fn search_with(school: School, newcomer: Child, open: Month) -> Search {
  joined = School { ..school, children: school.children + [newcomer] }
  Search { school: joined, open, newcomer: school.children.size }
}

// The newcomer takes the path that's free in the `cleared` plan.
fn search_by_detour(school: School, cleared: School, newcomer: Child, open: Month) -> Search {
  steps = clearest_path(cleared, newcomer) else panic("no path was cleared")
  search_with(school, Child { ..newcomer, steps }, open)
}

// The applicant's own record, if they already have a place in this month or a later one.
pub fn Applicant.enrolled_as(self, school: School, from: Month) -> Child? {
  // Nobody is turned away for a place that they've given up, or offered a second one.
  claim if result is some(child) {
    school.children.has(child)
      and @is_same_as(child)
      and not (child.last_month is some(last) and last < from)
  }

  claim if result is none {
    every child in school.children {
      every month: Month {
        not (@is_same_as(child) and month >= from and child.is_enrolled(month))
      }
    }
  }

  school.children.first_where(child => @is_same_as(child) and (child.last_month else from) >= from)
}

fn Applicant.is_same_as(self, child: Child) -> Bool {
  child.born == @born and unicode.name_key(child.name) == unicode.name_key(@name)
}

fn Applicant.as_newcomer(self, school: School, start: Month, room: Size) -> Child {
  Child { ..@placed(school, start, room), last_month: @last_month_at(school) }
}

// With their usual moves, and no last month.
pub fn Applicant.placed(self, school: School, start: Month, room: Size) -> Child {
  Child {
    id: (school.children.map(child => child.id).max() else 0) + 1,
    name: @name,
    born: @born,
    days: @days,
    steps: usual_path(school, @born, start, room),
  }
}
