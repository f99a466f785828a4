// Reads the page's answers back on generated schools, and compares them with the plain planner's.
import test_tabs { BrowserTab, css }
import ./app
import ./helpers { open_school }
import ./rules/applicant { Applicant }
import ./rules/calendar { Weekday }
import ./rules/whole_year { Question, random_question }
import ./rules/year_model { every_vacancy, fewest_moves, near_weeks }
import ./words/phrases { month_name }

with test_tabs

test "the headline, the months' marks and the other choices are those of a plain planner" {
  set_time_limit(1200s)
  var first_words = Set<Text>(), later_starts = 0, other_weeks = 0
  for seed in 0..24 {
    // By the page's clock, no month of these years has begun.
    Question { school, applicant, open } = take random_question(seed)
    if open != school.first_month { continue }
    tab = open_school(school, browser: "{seed}")
    ask_about(tab, applicant)

    vacancies = every_vacancy(school, applicant.born, open)
    fewest = List.filled_by(12, later => fewest_moves(school, vacancies, applicant.days, later))
    expect tab.texts(css(".starts small")) == fewest.map(mark_for)

    for later, wanted in school.months() {
      tab.click("From {month_name(wanted)}")
      months = school.months()[later..]
      earliest = months.first_where(month => fewest[month - open] is not none)
      headline = match earliest {
        none => "Nothing from {month_name(wanted)} on."
        some(start) if start > wanted => "Not until {month_name(start)}."
        some(start) => "Yes, from {month_name(start)}."
      }

      expect tab.texts(css(".verdict")) == [headline]
      first_words.add(headline.cut(' ').0)

      var choices: List<Text> = []
      if months.first_where(month => fewest[month - open] == 0) is some(free) and free != earliest {
        choices.push("start in {month_name(free)}")
        later_starts += 1
      }

      for week in near_weeks(applicant.days) {
        if earliest == wanted or fewest_moves(school, vacancies, week, later) is none { continue }
        choices.push(week.map(day => day.short).join("+"))
        other_weeks += 1
      }

      expect tab.texts(css(".offer .link")).sorted() == choices.sorted()
    }

    tab.close()
  }

  // Each kind of answer came up.
  expect first_words.size == 3 and later_starts > 0 and other_weeks > 0
}

// The form opens with Monday and Thursday chosen.
fn ask_about(tab: BrowserTab, applicant: Applicant) {
  tab.type("Born", "{applicant.born}")
  for day in Weekday.all {
    if applicant.days.has(day) != (day is :monday | :thursday) { tab.click(day.label) }
  }
}

fn mark_for(fewest: Size?) -> Text {
  moves = fewest else return "blocked"
  if moves == 0 { "open" } else { moves.with_noun("move", "moves") }
}
