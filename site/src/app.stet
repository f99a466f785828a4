import ./state/plan
import ./views/timetable { Timetable }
import ./views/trial_panel { TrialPanel }
import ./words/phrases { month_and_year }

view Page() {
  <div class="planner">
    <header class="masthead">
      <hgroup>
        <h1>{plan.school.name}</h1>
        <p>
          "{month_and_year(plan.school.first_month)} to {month_and_year(plan.school.end_month() - 1)}"
        </p>
      </hgroup>
    </header>
    <main><Timetable school={plan.school}/></main>
    <aside class="panel"><TrialPanel/></aside>
  </div>
}
