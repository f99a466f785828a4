// A preschool's year, room by room, and whether a new child fits into it.
import widgets/dialog
import widgets/shortcuts { Command }
import widgets/tabs
import widgets/toasts
import widgets/tooltips
import ./state/dragging
import ./state/plan
import ./state/screen
import ./views/footnotes { Footnotes }
import ./views/masthead { Masthead }
import ./views/roster { Roster }
import ./views/side_panel { SidePanel }
import ./views/timetable { Timetable }

type Shortcut = undo | redo | back_out

const commands = [
  Command { id: Shortcut.undo, label: "Undo", keys: "mod+z" },
  Command { id: Shortcut.redo, label: "Redo", keys: "mod+shift+z" },
  Command { id: Shortcut.back_out, label: "Back out", keys: "escape" },
]

fn run(shortcut: Shortcut) {
  match shortcut {
    :undo => plan.undo_change()
    :redo => plan.redo_change()
    :back_out => if dragging.moved is none {
      screen.show_tab(screen.tab)
    } else {
      dragging.cancel()
    }
  }
}

view Page() {
  var listener = shortcuts.Listener()

  <div class="planner" on.keydown={if @listener.press(event, commands) is some(id) { run(id) }}>
    <Masthead/>
    <main id="main">
      <tabs.Panel id="sheets" class="paper" on.scroll={screen.note_scroll(event.left)}>
        match screen.sheet {
          :year => <Timetable school={screen.previewed else dragging.moved else plan.school}/>
          :children => <Roster/>
        }
      </tabs.Panel>
      if screen.sheet == :year { <Footnotes/> }
    </main>
    <SidePanel/>
    <dialog.ConfirmDialog/>
    <tooltips.Tooltips/>
    <toasts.ToastList/>
  </div>
}
