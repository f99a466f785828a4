// Whatever is said about a child has to say which child, even if they all have the same name.
import ../rules/applicant { Applicant }
import ../rules/calendar { Month, months_from }
import ../rules/child { Birthday, Child }
import ../rules/problems { mend_for, problems_in }
import ../rules/school { School }
import ../rules/verdicts { verdict_for }
import ../rules/whole_year { Question, random_question, troubled_year }
import ../rules/why_not { blockage_for }
import ./chain_story { chain_lines }
import ./complaints { problem_line }
import ./line { Line }
import ./offer_story { offer_lines }
import ./phrases { date_text }
import ./refusal_story { blockage_lines }

test "children who share a name are told apart by their birthdays, in every sentence" {
  set_time_limit(120s)
  for seed in 0..60 {
    Question { school, applicant, open } = take random_question(seed)
    (troubled, _) = troubled_year(seed)
    (kim, full_name) = (
      Applicant { ..applicant, name: "Kim" },
      Applicant { ..applicant, name: in_full(applicant.born) },
    )

    expect answers(renamed(school, _ => "Kim"), kim, open)
      == answers(renamed(school, in_full), full_name, open)
    expect complaints(renamed(troubled, _ => "Kim"), open)
      == complaints(renamed(troubled, in_full), open)
  }
}

fn in_full(born: Birthday) -> Text { "Kim (born {date_text(born)})" }

fn renamed(school: School, name_for: fn(Birthday) -> Text) -> School {
  children = school.children.map(child => Child { ..child, name: name_for(child.born) })
  School { ..school, children }
}

fn answers(school: School, applicant: Applicant, open: Month) -> List<Line> {
  months_from(open, school.end_month()).flat_map(start => {
    if verdict_for(school, applicant, start, open) is :offer(offer) { return offer_lines(offer) }
    blockage_lines(blockage_for(school, applicant, start, open) else return [])
  })
}

fn complaints(school: School, open: Month) -> List<Line> {
  problems = problems_in(school, open).map(problem => problem_line(school, problem))
  mend = mend_for(school, open) else return problems
  problems + chain_lines(mend.chain, mend.reasons)
}
