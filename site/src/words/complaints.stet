// Says what's wrong with the year as it stands.
import ../rules/problems { Problem }
import ../rules/school { School }
import ./line { Line }
import ./phrases { age_text, child_name, days_text, month_span, name_at }

pub fn problem_line(school: School, problem: Problem) -> Line {
  room = school.rooms[problem.room]
  (days, months) =
    (days_text(problem.days), month_span(school.first_month, problem.from, problem.through))
  match problem.cause {
    :too_young(child) => Line {
      lead: "{name_at(school, child)} is too young for {room.name}.",
      detail: "{months}. It takes children from {age_text(room.from_age)}.",
    }
    :too_old(child) => Line {
      lead: "{name_at(school, child)} is too old for {room.name}.",
      detail: "{months}. It takes children under {age_text(room.until_age)}.",
    }
    :no_teacher => Line { lead: "{room.name} has no teacher on {days}.", detail: "{months}." }
    :over_capacity(present) => Line {
      lead: "{room.name} is overfull on {days}.",
      detail: "{months}. It has {present} children for {room.capacity.with_noun("place", "places")}.",
    }
    :over_ratio(youngest, ratio, places) => Line {
      lead: "{room.name} is over its ratio on {days}.",
      detail: "{months}. {child_name(school, youngest)} sets it at 1:{ratio}, so the teachers can take {places}.",
    }
  }
}
