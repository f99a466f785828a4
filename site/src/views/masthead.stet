import icons { Icon }
import widgets/tabs
import ../state/plan
import ../state/screen { Sheet }
import ../state/trouble
import ../words/phrases { month_and_year }
import ./school_menu { SchoolMenu }

pub view Masthead() {
  <header class="masthead">
    <hgroup>
      <h1>{plan.school.name}</h1>
      <p>
        "{month_and_year(plan.school.first_month)} to {month_and_year(plan.school.end_month() - 1)}"
      </p>
    </hgroup>
    <tabs.Tabs
      id="sheets"
      aria-label="Views"
      items={Sheet.all}
      selected={screen.sheet}
      on.select={screen.show_sheet(value)}
    >
      view label(sheet) { {sheet.label} }
    </tabs.Tabs>
    <div class="tools">
      if trouble.count > 0 {
        <button class="danger small" on.click={screen.show_tab(:trouble)}>
          {trouble.count.with_noun("problem", "problems")}
        </button>
      }
      <button class="ghost small" disabled={not plan.can_undo} on.click={plan.undo_change()}>
        <Icon name={icons.undo_2}/>"Undo"
      </button>
      <button class="ghost small" disabled={not plan.can_redo} on.click={plan.redo_change()}>
        <Icon name={icons.redo_2}/>"Redo"
      </button>
      <SchoolMenu/>
    </div>
    if plan.is_unreadable {
      <p class="alert danger" role="alert">
        "The plan saved in this browser couldn’t be read, so this is "
        if plan.has_saved_plan { "an older one." } else { "the sample." }
      </p>
    }
  </header>
}
