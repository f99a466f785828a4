import icons { Icon }
import widgets/tabs
import ../state/plan
import ../state/screen { Tab }
import ../state/trial
import ../state/trouble
import ./answer { headline }
import ./child_panel { ChildPanel }
import ./house_rules { HouseRules }
import ./month_panel { MonthPanel }
import ./room_panel { RoomPanel }
import ./trial_panel { TrialPanel }
import ./trouble_panel { TroublePanel }

// An undo may take away whatever is open, and then the tabs come back.
pub view SidePanel() {
  <aside class="panel" id="panel" tabindex="-1">
    if screen.detail is some(:child(id)) and plan.school.child(id) is some(child) {
      <BackBar/>
      <ChildPanel key={id} child={child}/>
    } else if screen.detail is some(:room(id)) and plan.school.room_position(id) is some(at) {
      <BackBar/>
      <RoomPanel key={id} room={plan.school.rooms[at]} at={at}/>
    } else if screen.detail is some(:month(id, month))
        and plan.school.room_position(id) is some(at) {
      <BackBar/>
      <MonthPanel school={plan.school} at={at} month={month}/>
    } else {
      <PlanningTabs/>
    }
  </aside>
}

// The answer stays in sight, so that the director can see what each change does to it.
view BackBar() {
  <nav>
    <button id="back" class="ghost small" on.click={screen.close_detail()}>
      <Icon name={icons.arrow_left}/>"Back"
    </button>
    if trial.applicant is some(applicant) and trial.chance is not none {
      <p role="status">"{applicant.name}: "<b>{headline()}</b></p>
    }
  </nav>
}

view PlanningTabs() {
  <tabs.Tabs
    id="side"
    aria-label="Planning"
    items={Tab.all}
    selected={screen.tab}
    on.select={screen.show_tab(value)}
  >
    view label(tab) {
      {tab.label}
      if tab == :trouble and trouble.count > 0 {
        " "<span class="count">"{trouble.count}"</span>
      }
    }
  </tabs.Tabs>
  <tabs.Panel id="side">
    match screen.tab {
      :trial => <TrialPanel/>
      :trouble => <TroublePanel/>
      :rules => <HouseRules school={plan.school}/>
    }
  </tabs.Panel>
}
