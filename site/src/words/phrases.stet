// How names, months, ages and days are written.
import time { Date }
import unicode
import ../rules/calendar { Month, Weekday, month_of }
import ../rules/child { Child }
import ../rules/school { Ratio, School }

const month_names: List<Text> = [
  "January", "February", "March", "April", "May", "June",
  "July", "August", "September", "October", "November", "December",
]

pub fn month_name(month: Month) -> Text { month_names[month % 12] }

pub fn short_month(month: Month) -> Text { month_names[month % 12].first_bytes(3) }

pub fn month_and_year(month: Month) -> Text { "{month_name(month)} {month / 12}" }

// A month needs its year only if it's outside the twelve that begin with `first`.
pub fn month_from(first: Month, month: Month) -> Text {
  if first <= month < first + 12 { month_name(month) } else { month_and_year(month) }
}

pub fn month_span(first: Month, from: Month, through: Month) -> Text {
  beginning = month_from(first, from)
  if from == through { beginning } else { "{beginning} to {month_from(first, through)}" }
}

pub fn date_text(date: Date) -> Text { "{short_month(month_of(date))} {date.day}, {date.year}" }

// The director has to know which family to ring, so a name that's shared comes with a birthday.
pub fn child_name(school: School, child: Child) -> Text {
  claim result.starts_with(child.name)

  name = unicode.name_key(child.name)
  is_shared =
    school.children.any(other => other.born != child.born and unicode.name_key(other.name) == name)
  if is_shared { "{child.name} (born {date_text(child.born)})" } else { "{child.name}" }
}

pub fn name_at(school: School, child: Size) -> Text { child_name(school, school.children[child]) }

pub fn age_text(months: Int) -> Text {
  if months < 0 { return "not yet born" }
  if months < 12 { return "{months}m" }
  if months % 12 == 0 { "{months / 12}y" } else { "{months / 12}y {months % 12}m" }
}

pub fn ratio_text(ratio: Ratio?) -> Text {
  if ratio is some(children) { "1:{children}" } else { "–" }
}

pub fn signed(number: Int) -> Text {
  if number < 0 { "−{-number}" } else { "{number}" }
}

pub fn days_text(days: [Weekday]) -> Text {
  chosen = Weekday.all.filter(weekday => days.has(weekday))
  if chosen.size == Weekday.all.size {
    "all five days"
  } else {
    listed(chosen.map(weekday => "{weekday.label}s"))
  }
}

pub fn listed(items: [Text]) -> Text {
  if items.size < 2 { return items.join("") }
  "{items[..items.size - 1].join(", ")} and {items[items.size - 1]}"
}

expect [-1, 0, 11, 24, 35].map(age_text) == ["not yet born", "0m", "11m", "2y", "2y 11m"]
expect days_text([:friday]) == "Fridays"
expect days_text([:friday, :monday, :tuesday]) == "Mondays, Tuesdays and Fridays"
expect month_from(2027 * 12 + 8, 2028 * 12 + 7) == "August"
expect month_from(2027 * 12 + 8, 2028 * 12 + 8) == "September 2028"
