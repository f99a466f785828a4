// A newcomer's way round a full room: into a second class of the same age, or on to an older one.
//
// A school with several classes of each age has too many paths to search one by one. So a single
// search re-dates the other children, and asks of each plan whether it leaves her any path at all.
import time { Date }
import ./ages { may_move_up, suits, usual_move, usual_path }
import ./calendar { Month, months_from }
import ./child { Child, Step, Steps }
import ./school { School }
import ./search { Link, Outcome, Search, most_plans, ways_out }
import ./sessions { Trouble, trouble_that_counts }

// Whether her age ever lets her pass over the room that would usually come next.
pub fn has_detour(school: School, newcomer: Child) -> Bool {
  months = months_from(newcomer.steps[0].month + 1, first_unchecked(school, newcomer))
  positions = List.filled_by(school.rooms.size, at => at)
  positions.any(from => {
    usual = positions.first_where(to => may_move_up(school, from, to))
    positions.any(
      to => to != usual and may_move_up(school, from, to) and months.any(month => {
        suits(newcomer, school.rooms[to], month) and suits(newcomer, school.rooms[from], month - 1)
      })
    )
  })
}

// The fewest moves that leave some path free for the newcomer, who isn't in the search's school.
pub fn clear_a_path(search: Search, newcomer: Child) -> Outcome {
  // This does the work of a search for each room that she could start in.
  first_rooms = search.school.rooms.count(room => suits(newcomer, room, newcomer.steps[0].month))
  if first_rooms == 0 { return :impossible }
  search.run_until(plan => ways_through(search, plan, newcomer), budget: first_rooms * most_plans)
}

// Any chain that frees a path has one of these links. It's none if a path is free already.
fn ways_through(search: Search, plan: School, newcomer: Child) -> List<Link>? {
  var stops = stops_for(plan, newcomer)
  if has_free_path(plan, stops) { return none }

  var crowds: List<Crowd> = []
  for row, choices in stops {
    for column, stop in choices {
      trouble = stop.trouble else continue
      links = ways_out(plan, trouble).filter(link => search.hindrance(plan, link) is none)
      crowds.push(Crowd { row, column, links })
    }
  }

  // It's enough to work on some full stops that every path goes through one of. Supposing that the
  // easier ones are free leaves those with the fewest links, and so the fewest plans to try.
  var needed: List<Link> = []
  for crowd in crowds.sorted_by(crowd => -crowd.links.size) {
    trouble = stops[crowd.row][crowd.column].trouble.take()
    if has_free_path(plan, stops) {
      stops[crowd.row][crowd.column].trouble = trouble
      needed += crowd.links
    }
  }

  needed
}

// A month in a room that suits her age, and the trouble that she'd cause there.
data Stop { month: Month, room: Size, trouble: Trouble? }

// Where a full stop is among the stops, and the links that would take somebody out of it.
data Crowd { row: Size, column: Size, links: List<Link> }

// There's a row of stops for each month, from her start until she leaves or the look-ahead ends.
fn stops_for(plan: School, newcomer: Child) -> List<List<Stop>> {
  // Rooms don't affect each other, so one plan with a copy of her in each answers for them all.
  start = newcomer.steps[0].month
  copies = List.filled_by(plan.rooms.size, room => {
    Child { ..newcomer, id: newcomer.id + room, steps: [Step { month: start, room }] }
  })

  joined = School { ..plan, children: plan.children + copies }
  months_from(start, first_unchecked(plan, newcomer)).map(month => {
    List
      .filled_by(plan.rooms.size, room => room)
      .filter(room => suits(newcomer, plan.rooms[room], month))
      .map(room => Stop {
        month,
        room,
        trouble: trouble_that_counts(plan.children, joined, room, month),
      })
  })
}

fn first_unchecked(school: School, newcomer: Child) -> Month {
  last = newcomer.last_month else return school.horizon()
  if last < school.horizon() { last + 1 } else { school.horizon() }
}

fn has_free_path(school: School, stops: [List<Stop>]) -> Bool {
  var reached: List<Size> = []
  for row, choices in stops {
    reached = choices
      .filter(stop => {
        stop.trouble is none and (row == 0 or reached.any(room => stop.follows(room, school)))
      })
      .map(stop => stop.room)
    if reached.is_empty() { return false }
  }

  true
}

fn Stop.follows(self, room: Size, school: School) -> Bool {
  room == @room or may_move_up(school, room, @room)
}

// The path with the fewest months in a full room, and then with moves nearest to their usual
// months. It's none if no path suits her age through every month that's checked.
pub fn clearest_path(plan: School, newcomer: Child) -> Steps? {
  var routes: List<Route> = [Route {}]
  for choices in stops_for(plan, newcomer) {
    routes = choices.filter_map(stop => {
      routes
        .filter_map(route => route.on_to(stop, plan))
        .min_by(route => route.cost(plan, newcomer.born))
    })
  }

  // After those, she goes on as any child would.
  last_month = first_unchecked(plan, newcomer) - 1
  for edit route in routes {
    last_room = route.steps[route.steps.size - 1].room
    route.steps.extend(usual_path(plan, newcomer.born, last_month, last_room)[1..])
  }

  (try routes.min_by(route => route.cost(plan, newcomer.born))).steps
}

data Route { steps: List<Step> = [], full_months: Int = 0 }

fn Route.on_to(self, stop: Stop, school: School) -> Route? {
  latest = @steps.last()?.room
  if latest is some(room) and not stop.follows(room, school) { return none }

  var next = copy self
  if latest != stop.room { next.steps.push(Step { month: stop.month, room: stop.room }) }
  if stop.trouble is not none { next.full_months += 1 }
  next
}

fn Route.cost(self, school: School, born: Date) -> (Int, Int) {
  var months_off = 0
  for at in 1..@steps.size {
    (from, to) = (school.rooms[@steps[at - 1].room], school.rooms[@steps[at].room])
    months_off += (@steps[at].month - usual_move(born, from, to)).abs()
  }

  (@full_months, months_off)
}
