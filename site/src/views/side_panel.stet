import widgets/tabs
import ../state/screen { Tab }
import ../state/trouble
import ./trial_panel { TrialPanel }
import ./trouble_panel { TroublePanel }

pub view SidePanel() {
  <aside class="panel">
    <tabs.Tabs
      id="side"
      aria-label="Planning"
      items={Tab.all}
      selected={screen.tab}
      on.select={screen.show_tab(value)}
    >
      view label(tab) {
        {tab.label}
        if tab == :trouble and not trouble.problems.is_empty() {
          " "<span class="count">"{trouble.problems.size}"</span>
        }
      }
    </tabs.Tabs>
    <tabs.Panel id="side">
      match screen.tab {
        :trial => <TrialPanel/>
        :trouble => <TroublePanel/>
      }
    </tabs.Panel>
  </aside>
}
