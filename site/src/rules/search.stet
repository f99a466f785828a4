// Looks for the fewest moves that clear a year of trouble. Nothing here is trusted, since
// chain.stet checks what it finds.
//
// Adding a child to a session never helps it. So any plan that works takes somebody out of the
// earliest session that's in trouble, by moving them up sooner or moving them in later. The search
// tries each of those, and goes on from whichever plan has disturbed the fewest families.
// Once the year holds, it does the same for a look-ahead session that it has made worse, and then
// for a child whom it has left at the wrong age in any month past the year.
import ./ages { first_misfit, is_too_old, is_too_young, suits }
import ./calendar { Month }
import ./chain { may_become, may_redate }
import ./child { Child }
import ./school { LookAhead, School }
import ./sessions { Session, Trouble, trouble_that_counts }

// The search runs as the director types, so it gives up after this many plans.
pub const most_plans = 400

// Here, a child is known by their position in the school's list. A newcomer's own dates are new
// anyway, so changing them doesn't count as a move. A search that `ignores_ages_past_year` may
// leave an enrolled child at the wrong age then, so what it finds can only explain a refusal.
pub data Search {
  school: School,
  open: Month,
  newcomer: Size? = none,
  ignores_ages_past_year: Bool = false,
  months_to_clear: Size = 0,  // This many look-ahead months have to hold, as the year's do.
}

// The same search, as if the house rules looked this many months ahead.
pub fn Search.with_look_ahead(self, look_ahead: LookAhead) -> Search {
  Search { ..self, school: School { ..@school, look_ahead } }
}

pub fn Search.ignoring_ages_past_year(take self) -> Search {
  Search { ..self, ignores_ages_past_year: true }
}

// One way to take a child out of a session that's in trouble: give this step this month.
pub data Link { trouble: Trouble, child: Size, step: Size, month: Month }

pub type Hindrance = promised | too_young | too_old | fixed

pub type Outcome = found(List<Link>) | impossible | gave_up

pub fn Link.is_sooner(self) -> Bool { @month == @trouble.session.month }

pub fn Search.run(self, budget: Int = most_plans) -> Outcome {
  @run_until(_ => none, budget: budget)
}

// A plan with no trouble is put to `still_needed`, which gives none if the plan will do, or else
// the links to go on with.
pub fn Search.run_until(
  self,
  still_needed: fn(School) -> List<Link>?,
  budget: Int = most_plans,
) -> Outcome {
  var waiting = Heap<Draft>(), seen = Set<List<Shift>>()
  waiting.push(Draft { cost: (0, 0, 0), links: [] }, is_cheaper)

  for _ in 0..budget {
    draft = waiting.pop(is_cheaper) else return :impossible
    plan = @plan_after(draft.links)
    choices = if @trouble_from(plan, @first_unsettled(draft.links)) is some(trouble) {
      ways_out(plan, trouble)
    } else {
      still_needed(plan)
        else ways_out(plan, @wrong_age_past_year(plan) else return :found(draft.links))
    }

    for link in choices {
      if @hindrance(plan, link) is not none { continue }
      links = draft.links + [link]
      shifts = @shifts(links)
      cost = @cost_of(shifts)
      if cost.0 > @school.longest_chain or seen.has(shifts) { continue }
      seen.add(shifts)
      waiting.push(Draft { cost, links }, is_cheaper)
    }
  }

  :gave_up
}

// The months before the latest link's trouble had none, so only those that it changed need another
// look. A move that's held back changes all those since its old date, and one that's brought
// forward may push each earlier move a month ahead of it.
fn Search.first_unsettled(self, links: [Link]) -> Month {
  link = links.last() else return @open
  old_date = @school.children[link.child].steps[link.step].month
  max(@open, if link.is_sooner() { link.month - link.step + 1 } else { old_date })
}

// The earliest trouble that counts, in the year or the look-ahead. The year's trouble covers
// everyone's age, but in the look-ahead the newcomer's needs a check of its own.
pub fn Search.trouble_from(self, plan: School, from: Month) -> Trouble? {
  planned = @school.children[..(@newcomer else @school.children.size)]
  for month in from..plan.horizon() {
    if month >= plan.end_month() and @newcomer is some(at) {
      if misfit_in(plan, plan.children[at], month) is some(trouble) { return trouble }
    }

    for room in 0..plan.rooms.size {
      found = trouble_that_counts(planned, plan, room, month, months_to_clear: @months_to_clear)
      if found is not none { return found }
    }
  }

  none
}

// The earliest wrong age that the chain has caused, however far past the year. The year itself has
// to hold already.
pub fn Search.wrong_age_past_year(self, plan: School) -> Trouble? {
  if @ignores_ages_past_year { return none }

  var found: List<Trouble> = []
  for at, child in plan.children {
    if at == @newcomer { continue }
    month = first_misfit(plan.rooms, @school.children[at], child) else continue
    found.push(misfit_in(plan, child, month) else panic("a misfit is the right age"))
  }

  found.min_by(trouble => trouble.session.month)
}

fn misfit_in(plan: School, child: Child, month: Month) -> Trouble? {
  room = try child.room_in(month)
  if suits(child, plan.rooms[room], month) { return none }
  Trouble {
    session: Session { room, month, weekday: child.days[0] },
    fault: if is_too_young(child, plan.rooms[room], month) { :too_young } else { :too_old },
    misfit: child.id,
  }
}

data Draft { cost: (Int, Int, Int), links: List<Link> }

fn is_cheaper(a: Draft, b: Draft) -> Bool { a.cost < b.cost }

// Every link that would take someone out of the session, whether or not it's allowed.
pub fn ways_out(plan: School, trouble: Trouble) -> List<Link> {
  session = trouble.session
  var links: List<Link> = []
  for at, child in plan.children {
    if not trouble.involves(child, plan) { continue }
    step = child.step_in(session.month) else panic("a child who attends is enrolled")
    if step + 1 < child.steps.size {
      links.push(Link { trouble, child: at, step: step + 1, month: session.month })
    }

    if step > 0 and next_chance(plan, child, trouble) is some(month) {
      links.push(Link { trouble, child: at, step, month })
    }
  }

  links
}

// The month to hold back the child's move into the troubled room to. For a wrong age past the
// year, it's the first that suits. One who has outgrown the room can only leave without it.
fn next_chance(plan: School, child: Child, trouble: Trouble) -> Month? {
  session = trouble.session
  var month: Month = session.month + 1
  if session.month < plan.end_month() or not trouble.is_about_age() { return month }

  room = plan.rooms[session.room]
  while child.is_enrolled(month) and not suits(child, room, month) {
    if is_too_old(child, room, month) { return (try child.last_month) + 1 }
    month += 1
  }

  month
}

// Why the link can't be added to the plan. Age comes first, so that a promise is only blamed when
// the child is the right age to move.
pub fn Search.hindrance(self, plan: School, link: Link) -> Hindrance? {
  (child, month) = (plan.children[link.child], link.trouble.session.month)
  if link.is_sooner() {
    if is_too_young(child, plan.rooms[child.steps[link.step].room], month) { return :too_young }
  } else if is_too_old(child, plan.rooms[child.steps[link.step - 1].room], month) {
    // An earlier move could be held back too, and an earlier room may keep children for longer.
    could_wait = any at in 1..link.step {
      may_redate(child, at, link.month, @open)
        and not is_too_old(child, plan.rooms[child.steps[at - 1].room], month)
    }

    if not could_wait { return :too_old }
  }

  moved = child.redated(link.step, link.month) else return :promised
  original = @school.children[link.child]
  if may_become(original, moved, @open) and not turns_back(original, child, moved) {
    none
  } else {
    :fixed
  }
}

// A date only ever gets further from where it began, which is why a search ends.
fn turns_back(original: Child, current: Child, next: Child) -> Bool {
  any at in 0..original.steps.size {
    (was, now, then) = (original.steps[at].month, current.steps[at].month, next.steps[at].month)
    not (was <= now <= then or was >= now >= then)
  }
}

pub fn Search.plan_after(self, links: [Link]) -> School {
  children = List.filled_by(@school.children.size, at => @child_after(at, links))
  School { ..@school, children }
}

pub fn Search.child_after(self, at: Size, links: [Link]) -> Child {
  var child = @school.children[at]
  for link in links {
    if link.child == at {
      child = child.redated(link.step, link.month) else panic("a link broke a promise")
    }
  }

  child
}

// A step that has ended up this many months later, or sooner if it's negative.
data Shift { child: Size, step: Size, months: Int }

fn Search.shifts(self, links: [Link]) -> List<Shift> {
  var shifts: List<Shift> = []
  for at in Set.of(links.map(link => link.child).sorted()) {
    for step, now in @child_after(at, links).steps {
      months = now.month - @school.children[at].steps[step].month
      if months != 0 { shifts.push(Shift { child: at, step, months }) }
    }
  }

  shifts
}

pub fn Search.moves_changed(self, links: [Link]) -> Int { @cost_of(@shifts(links)).0 }

// How many moves have changed, and then by how many months in all. The newcomer's months in the
// look-ahead come last, so that no family is moved further just to keep her to her usual month.
fn Search.cost_of(self, shifts: [Shift]) -> (Int, Int, Int) {
  (first, last) = (@school.end_month(), @school.horizon())
  her_look_ahead_months = shifts.filter(shift => shift.child == @newcomer).sum(shift => {
    was: Int = @school.children[shift.child].steps[shift.step].month
    ((was + shift.months).clamp(first, last) - was.clamp(first, last)).abs()
  })

  months = shifts.sum(shift => shift.months.abs())
  (
    shifts.count(shift => shift.child != @newcomer),
    months - her_look_ahead_months,
    her_look_ahead_months,
  )
}
