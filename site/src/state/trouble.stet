// What's wrong with the saved plan, now and in the months ahead, and how those could be mended.
import ../rules/problems {
  Mend, look_ahead_mend_for, look_ahead_problems, mend_for, problems_during, problems_in,
}
import ./plan

pub live this_month = problems_during(plan.school, plan.this_month)
pub live ahead = problems_in(plan.school, plan.open)
pub live in_look_ahead = look_ahead_problems(plan.school, plan.this_month)
pub live count = @this_month.size + @ahead.size + @in_look_ahead.size

pub live mend: Mend? = if plan.has_trouble { mend_for(plan.school, plan.open) } else { none }

// The look-ahead waits for the year, and is left alone once that has no months left.
pub live may_mend_look_ahead = not plan.has_trouble and plan.open < plan.school.end_month()

pub live look_ahead_mend: Mend? = if @may_mend_look_ahead {
  look_ahead_mend_for(plan.school, plan.open)
} else {
  none
}
