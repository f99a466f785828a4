// What's wrong with the saved plan, now and in the months ahead, and how those could be mended.
import ../rules/problems {
  Mend, later_mend_for, mend_for, problems_after_year, problems_during, problems_in,
}
import ./plan

pub live this_month = problems_during(plan.school, plan.this_month)
pub live ahead = problems_in(plan.school, plan.open)
pub live after_year = problems_after_year(plan.school, plan.this_month)
pub live count = @this_month.size + @ahead.size + @after_year.size

pub live mend: Mend? = if plan.has_trouble { mend_for(plan.school, plan.open) } else { none }

// The look-ahead waits for the year, and is left alone once that has no months left.
pub live may_mend_later = not plan.has_trouble and plan.open < plan.school.end_month()

pub live later_mend: Mend? = if @may_mend_later {
  later_mend_for(plan.school, plan.open)
} else {
  none
}
