// Months, weekdays and ages. Children change rooms by the month, but grow older by the day.
import json { Json }
import time { Date }

// A month is counted from January of the year 0, so that months can be added and compared.
pub type Month = Int where 0 <= it < 120_000

pub table Weekday | label: Str  | short: Str | letter: Str {
  monday          | "Monday"    | "Mon"      | "M"
  tuesday         | "Tuesday"   | "Tue"      | "T"
  wednesday       | "Wednesday" | "Wed"      | "W"
  thursday        | "Thursday"  | "Thu"      | "T"
  friday          | "Friday"    | "Fri"      | "F"
}

pub Weekday is Json

pub fn month_of(date: Date) -> Month {
  claim first_of(result) == Date { ..date, day: 1 }

  date.year * 12 + date.month - 1
}

pub fn first_of(month: Month) -> Date { Date { year: month / 12, month: month % 12 + 1, day: 1 } }

pub fn months_from(first: Month, until: Month) -> List<Month> {
  List.filled_by(max(0, until - first), later => Month(first + later))
}

pub fn falls_on(date: Date, month: Month, weekday: Weekday) -> Bool {
  month_of(date) == month and date.weekday() == Int(weekday) + 1
}

// The month's first Monday, say.
pub fn first_date(month: Month, weekday: Weekday) -> Date {
  claim falls_on(result, month, weekday)
  claim every date: Date {
    if falls_on(date, month, weekday) { result.day <= date.day }
  }

  first = first_of(month)
  Date { ..first, day: 1 + (Int(weekday) + 8 - first.weekday()) % 7 }
}

pub fn last_date(month: Month, weekday: Weekday) -> Date {
  claim falls_on(result, month, weekday)
  claim every date: Date {
    if falls_on(date, month, weekday) { date.day <= result.day }
  }

  first = first_date(month, weekday)
  Date.of(first.year, first.month, first.day + 28) else Date { ..first, day: first.day + 21 }
}

// An age in whole months. Unlike Date.months_until, it's negative on every day before the birth.
pub fn age_on(born: Date, date: Date) -> Int {
  claim if born <= date { result == born.months_until(date) } else { result < 0 }

  month_of(date) - month_of(born) - (if date.day < born.day { 1 } else { 0 })
}
