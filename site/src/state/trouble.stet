// What's wrong with the saved plan in the months ahead, and how it could be mended.
import ../rules/problems { Mend, mend_for, problems_in }
import ./plan

pub live problems = problems_in(plan.school, plan.open)

pub live mend: Mend? = if plan.has_trouble { mend_for(plan.school, plan.open) } else { none }
