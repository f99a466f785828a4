// A child whom a family asks about, and the record that they'd have at the school.
import unicode
import ./ages { usual_path }
import ./calendar { Month, age_on, last_date }
import ./child { Birthday, Child, Days, Name }
import ./school { School }

pub data Applicant { name: Name, born: Birthday, days: Days, last_month: Month? = none }

// The last month that the family gave. With none, it's the month before any look-ahead month in
// which the child is too old for every room.
pub fn Applicant.last_month_at(self, school: School) -> Month? {
  claim if @last_month is not none { result == @last_month }

  // She's only made to leave for a look-ahead month, once no room would have her, and no sooner.
  claim if @last_month is none and result is some(last) {
    school.end_month() <= last + 1 < school.horizon() and @has_outgrown(school, last + 1)
  }

  claim every month in school.end_month()..school.horizon() {
    if @last_month is none and @has_outgrown(school, month) {
      result is some(last) and last < month
    }
  }

  if @last_month is not none { return @last_month }
  for month in school.end_month()..school.horizon() {
    if @has_outgrown(school, month) { return month - 1 }
  }

  none
}

fn Applicant.has_outgrown(self, school: School, month: Month) -> Bool {
  oldest = @days.map(weekday => age_on(@born, last_date(month, weekday)))
  school.rooms.all(room => oldest.any(age => age >= room.until_age))
}

// The applicant's own record, if they already have a place in this month or a later one.
pub fn Applicant.enrolled_as(self, school: School, from: Month) -> Child? {
  // Nobody is turned away for a place that they've given up, or offered a second one.
  claim if result is some(child) {
    school.children.has(child)
      and @is_same_as(child)
      and not (child.last_month is some(last) and last < from)
  }

  claim if result is none {
    every child in school.children {
      every month: Month {
        not (@is_same_as(child) and month >= from and child.is_enrolled(month))
      }
    }
  }

  school.children.first_where(child => @is_same_as(child) and (child.last_month else from) >= from)
}

fn Applicant.is_same_as(self, child: Child) -> Bool {
  child.born == @born and unicode.name_key(child.name) == unicode.name_key(@name)
}

pub fn Applicant.as_newcomer(self, school: School, start: Month, room: Size) -> Child {
  Child { ..@placed(school, start, room), last_month: @last_month_at(school) }
}

// The newcomer for detours.stet, which chooses her rooms, and reads only her start's month from her
// path. A child has to have a path, so this one begins in room 0, which every school has.
pub fn Applicant.with_no_room_yet(self, school: School, start: Month) -> Child {
  @as_newcomer(school, start, 0)
}

// With their usual moves, and no last month.
pub fn Applicant.placed(self, school: School, start: Month, room: Size) -> Child {
  Child {
    id: (school.children.map(child => child.id).max() else 0) + 1,
    name: @name,
    born: @born,
    days: @days,
    steps: usual_path(school, @born, start, room),
  }
}
