// Why each link of a chain is needed, and where a chain that doesn't work comes to a stop.
import ./ages { is_changed_in, suits }
import ./calendar { Month }
import ./child { Child }
import ./school { School }
import ./search { Hindrance, Link, Search, ways_out }
import ./sessions { Session, Trouble }

// `claimant` has come into a session and put it in trouble, and `link` would take someone out.
// `plan` is the year as it stood at that point.
pub data Reason { plan: School, trouble: Trouble, claimant: Size?, link: Link? }

pub fn reasons_for(search: Search, links: [Link]) -> List<Reason> {
  List.filled_by(links.size, at => {
    link = links[at]
    Reason {
      plan: search.plan_after(links[..at]),
      trouble: link.trouble,
      claimant: claimant_of(search, links[..at], link.trouble),
      link,
    }
  })
}

fn claimant_of(search: Search, links: [Link], trouble: Trouble) -> Size? {
  // Nobody is blamed for a day that they don't come, or for somebody else's age.
  claim if result is some(at) {
    child = search.child_after(at, links)
    trouble.session.has(child)
      and if trouble.is_about_age() {
        not suits(child, search.school.rooms[trouble.session.room], trouble.session.month)
      }
  }

  if cause_of(search, links, trouble) is some(at) { return links[at].child }
  newcomer = try search.newcomer
  if trouble.involves(search.child_after(newcomer, links), search.school) { newcomer } else { none }
}

// The position of the latest link that brought into the session someone whom the trouble involves.
// Past the year, an enrolled child's being there only counts once the chain has had a hand in it.
fn cause_of(search: Search, links: [Link], trouble: Trouble) -> Size? {
  for at, link in reverse links {
    (planned, earlier) =
      (search.school.children[link.child], search.child_after(link.child, links[..at]))
    was_there = trouble.session.has(earlier)
      and (trouble.misfit is none
        or link.child == search.newcomer
        or is_changed_in(planned, earlier, trouble.session.month))
    is_involved = trouble.involves(search.child_after(link.child, links), search.school)
    if not was_there and is_involved { return at }
  }

  none
}

pub type Ending =
  | hindered(Link, Hindrance)
  | nobody_can_move
  // The chain leaves them at the wrong age past the year, with no way out.
  | stranded(child: Size)
  | too_long  // The chain works, but has more moves than the house rules allow.

// The first reason is the newcomer's, and each of the others is caused by the one before it.
// `plan` is the year at the point where the chain stops. For a chain that gets through the
// look-ahead, `stops_in` is the month after that.
pub data Blockage { reasons: List<Reason>, ending: Ending, plan: School, stops_in: Month }

// The child at whom the chain stops.
pub fn Blockage.blocker(self) -> Child? {
  match @ending {
    :hindered(link, _) => @plan.children[link.child]
    :stranded(at) => @plan.children[at]
    :nobody_can_move | :too_long => none
  }
}

// The search has tried many chains. This follows the one that a director would think of first,
// which goes on from these links by the smallest move each time.
pub fn blockage_of(search: Search, take links: List<Link>) -> Blockage {
  loop {
    plan = search.plan_after(links)
    trouble = search.trouble_from(plan, search.open)
      else search.wrong_age_past_year(plan)
      else return Blockage {
        reasons: causes(search, links, Size.of(links.size - 1)),
        ending: :too_long,
        plan,
        stops_in: plan.horizon(),
      }

    claimant = claimant_of(search, links, trouble)
    nearest = nearest_way_out(search, plan, trouble, claimant)
    var ending = Ending.nobody_can_move
    if nearest is some(link) {
      hindrance = search.hindrance(plan, link) else {
        links.push(link)
        continue
      }

      ending = :hindered(link, hindrance)
    } else if trouble.misfit is not none and claimant is some(at) and at != search.newcomer {
      ending = :stranded(at)
    }

    earlier = causes(search, links, cause_of(search, links, trouble))
    return Blockage {
      reasons: earlier + [Reason { plan, trouble, claimant, link: nearest }],
      ending,
      plan,
      stops_in: min(trouble.session.month, plan.horizon()),
    }
  }
}

// The reasons that led to the link at this position. Trouble that was mended on the way is left
// out.
fn causes(search: Search, links: [Link], last: Size?) -> List<Reason> {
  at = last else return []
  earlier = causes(search, links, cause_of(search, links[..at], links[at].trouble))
  earlier + [reasons_for(search, links)[at]]
}

// A move that's allowed comes first, and then one that the director could ask a family about.
table rank(hindrance: Hindrance?) -> Int {
  none             => 0
  some(:promised)  => 1
  some(:too_young) => 2
  some(:too_old)   => 3
  some(:fixed)     => 4
}

fn nearest_way_out(search: Search, plan: School, trouble: Trouble, claimant: Size?) -> Link? {
  worth_telling = ways_out(plan, trouble).filter(link => match search.hindrance(plan, link) {
    none => true
    some(:fixed) => false
    some(_) => link.child != claimant or trouble.is_about_age()
  })

  worth_telling.min_by(link => {
    months = link.month - plan.children[link.child].steps[link.step].month
    (rank(search.hindrance(plan, link)), months.abs())
  })
}
