// Fields whose entries go into the plan. None saves what's only passed through or canceled.
import browser
import widgets/shortcuts

// How long an open list's Escape may be held down, and still be seen to cancel.
const escape_time = 250ms

// A closed list reports a change at each key, so a choice that's reached by keys waits for Enter,
// or for the list to be left. A pick from the open list is saved at once.
pub view ListField(saved: Int?, children: view(), on.pick: Int?, ...select) {
  var reached: Int? = none
  var is_waiting = false

  task follow_saved {
    restart on saved
    cancel()
  }

  // A drag begins before the blur, and would be dropped if the plan changed under it.
  task finish_before_press {
    run while @is_waiting
    await Window.wait_for_press_outside("select:focus")
    finish()
  }

  // This is running while a key acts on the closed list, and is over by the time that one is open.
  action key_press() {
    restart if running
    await sleep(1ms)
  }

  // Chromium reports a change when Escape closes the list too. A click follows a pick at once, and
  // the key's release follows that. Where the list is the system's own, neither may come.
  action finish_unless_canceled() {
    restart if running
    await sleep(escape_time)
    finish()
  }

  fn reach(choice: Int?, is_by_hand: Bool) {
    @reached = choice
    @is_waiting = true
    if not is_by_hand { return finish() }
    if key_press.running { finish_unless_canceled.stop() } else { finish_unless_canceled() }
  }

  fn finish() {
    if @is_waiting and @reached != saved { on.pick(@reached) }
    cancel()
  }

  fn cancel() { @is_waiting = false }

  fn press(key: KeyEvent) {
    key_press()
    if not @is_waiting { return }
    match shortcuts.keys_of(key) else "" {
      "escape" => cancel()
      // The plan decides which control is next, so this can't wait for the blur.
      "tab" => finish()
      // It would open the list too.
      "enter" => {
        key.prevent_default()
        finish()
      }
      "mod+z" => {
        key.stop_propagation()
        cancel()
      }
      else => {}
    }
  }

  // A letter acts on the list at its keypress. A pick from the open list is a click with no count.
  fn listen(list: HTMLElement) {
    list.on_keypress(_ => key_press())
    list.on_click(click => if click.detail == 0 { finish() })
  }

  <select
    value={if @is_waiting { @reached } else { saved }}
    on.mount={listen(element)}
    on.keydown={press(event)}
    on.keyup={if event.key == "Escape" { cancel() }}
    on.change={reach(value, browser.event_of(event.handle)?.is_trusted else false)}
    on.blur={finish()}
    ...
  >
    children()
  </select>
}
