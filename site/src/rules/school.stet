// The whole plan: the rooms, the house rules and the children. It's one value, which is what gets
// saved and undone. It may have trouble in it, since the director can plan whatever she likes.
import json { Json }
import ./calendar { Month, months_from }
import ./child { Child, Name }

pub const months_in_year = 12

pub type Age = Int where 0 <= it <= 96, "An age is from 0 to 96 months."
pub type Places = Int where 1 <= it <= 60, "A room has from 1 to 60 places."
pub type Teachers = Int where 0 <= it <= 20, "A room has from 0 to 20 teachers."
pub type Ratio = Int where 1 <= it <= 30, "A teacher takes from 1 to 30 children."
pub type ChainLength = Int where 0 <= it <= 5, "A chain has from 0 to 5 moves."
pub type LookAhead = Int where 0 <= it <= 12, "Look ahead from 0 to 12 months."
pub type FirstMonth = Int where 2000 * 12 <= it < 2200 * 12, "must be from 2000 to 2199"

// A child may come from the day of turning `from_age`, and has to be gone on turning `until_age`.
pub data Room is Json {
  key id: Int,
  name: Name,
  from_age: Age,
  until_age: Age,
  capacity: Places,
  teachers: [Teachers; 5],
} where from_age < until_age

// From this age, one teacher may look after `ratio` children.
pub data Band is Json { from_age: Age, ratio: Ratio }

pub type Bands = List<Band> where are_in_order(it), "must start at birth, and ease with age"

// The youngest child can only speak for a room if no older child needs a stricter ratio.
pub fn are_in_order(bands: [Band]) -> Bool {
  not bands.is_empty() and bands[0].from_age == 0 and every older in 0..bands.size {
    every younger in 0..older {
      bands[younger].from_age < bands[older].from_age and bands[younger].ratio <= bands[older].ratio
    }
  }
}

pub data School is Json {
  name: Name,
  first_month: FirstMonth,
  bands: Bands,
  longest_chain: ChainLength,
  look_ahead: LookAhead = 0,  // How many months after the year are drawn and checked.
  rooms: List<Room>,          // The youngest room is first.
  children: List<Child>,
} where fit_together(rooms, children)

// Ids aren't shared, and every step leads to a room that exists.
fn fit_together(rooms: [Room], children: [Child]) -> Bool {
  not rooms.is_empty()
    and are_distinct(rooms.map(room => room.id))
    and are_distinct(children.map(child => child.id))
    and children.all(child => child.steps.all(step => step.room < rooms.size))
}

fn are_distinct(ids: [Int]) -> Bool { Set.of(ids).size == ids.size }

// The page never saves an id or a month anywhere near these limits.
const highest_id = 1_000_000_000

fn is_in_our_time(month: Month) -> Bool { 1900 <= month / 12 < 2300 }

// The page counts on from ids and months, which it can't do from those in some damaged files.
pub fn School.is_plausible(self) -> Bool {
  @rooms.all(room => room.id <= highest_id) and @children.all(child => {
    child.id <= highest_id
      and is_in_our_time(child.last_month else @first_month)
      and child.steps.all(step => is_in_our_time(step.month))
  })
}

// The first month after the year. The code calls the months from here to the horizon "the
// look-ahead", and says "past the year" of any month from here on, however far.
pub fn School.end_month(self) -> Month { @first_month + months_in_year }

pub fn School.months(self) -> List<Month> { months_from(@first_month, @end_month()) }

// The first month after the look-ahead. From here on, no places or ratios are checked, though a
// chain still answers for the ages of the children whom it moves.
pub fn School.horizon(self) -> Month { @end_month() + @look_ahead }

pub fn School.months_drawn(self) -> List<Month> { months_from(@first_month, @horizon()) }

pub fn School.child(self, id: Int) -> Child? { @children.first_where(child => child.id == id) }

pub fn School.room_position(self, id: Int) -> Size? { @rooms.find_where(room => room.id == id) }

pub fn School.ratio_at(self, age: Int) -> Ratio {
  claim every band in @bands {
    if band.from_age <= age { band.ratio <= result }
  }

  claim any band in @bands { band.from_age <= max(age, 0) and band.ratio == result }

  (@bands.last_where(band => band.from_age <= age) else @bands[0]).ratio
}
