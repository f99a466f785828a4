// Fields whose entries go into the plan. This file alone decides when one is saved: at Enter, or
// when the field is left. Escape drops it, and a look at another tab leaves it waiting.
import browser
import page
import time { Date }
import unicode
import widgets/shortcuts
import widgets/toasts
import ../rules/child { Birthday, Name }
import ../rules/limits { Limits }

// A field also gets a blur when the director looks at another tab or window, but it stays the
// active one.
fn has_left_field() -> Bool {
  not (document.active_element?.matches("input, select") else false)
}

pub view NameField(name: Text, on.rename: Name, label: Str = "Name") {
  fn rename(typed: Str) {
    on.rename(Name.of(unicode.trim(typed)) else return toasts.show("A name can’t be blank."))
  }

  <label>{label} <TypedField autocomplete="off" value={name} on.change={rename(value)}/></label>
}

// The caller gives `value` and `on.change`, which then read the entry as the value's own type.
pub view NumberField(limits: Limits, ...TypedField) {
  <TypedField type="number" min={limits.least} max={limits.most} .../>
}

// An input for a name or a number. Chromium reports a change when the window loses the focus, so
// this holds that back until Enter is pressed or the field is left.
view TypedField(...input) {
  var id = page.uuid()
  var is_typing = false
  var is_held = false
  var escapes = 0

  fn listen(field: HTMLInputElement) {
    if @escapes > 0 { field.select() }

    // A number's arrows aren't typing, and save each step.
    field.on_input(input => @is_typing = input.as<InputEvent>() is not none)
    field.on_change(change => {
      @is_held = @is_typing and not has_left_field()
      if @is_held { change.stop_immediate_propagation() }
    }, capture: true)
  }

  fn finish() {
    @is_typing = false
    if @is_held { Window.report_change("field-{@id}") }
  }

  // A new input takes this one's place, with what's saved selected to be typed over.
  fn cancel() {
    @is_held = false
    @escapes += 1
  }

  <input
    key={@escapes}
    autofocus={@escapes > 0}
    id="field-{@id}"
    on.mount={listen(element)}
    on.keydown.enter={finish()}
    on.keydown.escape={cancel()}
    on.blur={if has_left_field() { finish() }}
    ...
  />
}

// On the way to the 16th, a date field holds the 1st. So nothing is saved until it's left.
pub view BirthdayField(born: Birthday, on.pick: Birthday) {
  var typed: Date? = born

  task follow_saved {
    restart on born
    cancel()
  }

  fn finish() {
    if @typed is some(date) and Birthday.of(date) is some(valid) {
      on.pick(valid)
    } else {
      cancel()
    }
  }

  fn cancel() { @typed = born }

  <label>
    "Born"
    <input
      type="date"
      value={edit @typed}
      on.blur={if has_left_field() { finish() }}
      on.keydown.enter={finish()}
      on.keydown.escape={cancel()}
    />
  </label>
}

// How long an open list's Escape may be held down, and still be seen to cancel.
const escape_time = 250ms

// A closed list reports a change at each key, so a choice that's reached by keys waits for Enter,
// or for the list to be left. A pick from the open list is saved at once.
pub view ListField(saved: Int?, children: view(), on.pick: Int?, ...select) {
  var reached: Int? = none
  var is_waiting = false

  task follow_saved {
    restart on saved
    cancel()
  }

  // A drag begins before the blur, and would be dropped if the plan changed under it.
  task finish_before_press {
    run while @is_waiting
    await Window.wait_for_press_outside("select:focus")
    finish()
  }

  // This is running while a key acts on the closed list, and is over by the time that one is open.
  action key_press() {
    restart if running
    await sleep(1ms)
  }

  // Chromium reports a change when Escape closes the list too. Only what comes next tells them
  // apart: a click for a pick, or Escape's release. If the list is the system's own, neither may.
  action finish_unless_canceled() {
    restart if running
    await sleep(escape_time)
    finish()
  }

  fn reach(choice: Int?, is_by_hand: Bool) {
    @reached = choice
    @is_waiting = true

    // A script's choice has no key or click to wait for.
    if not is_by_hand { return finish() }
    if key_press.running { finish_unless_canceled.stop() } else { finish_unless_canceled() }
  }

  fn finish() {
    if @is_waiting and @reached != saved { on.pick(@reached) }
    cancel()
  }

  fn cancel() { @is_waiting = false }

  fn press(key: KeyEvent) {
    key_press()
    if not @is_waiting { return }
    match shortcuts.keys_of(key) else "" {
      "escape" => cancel()
      // The plan decides which control is next, so this can't wait for the blur.
      "tab" => finish()
      // It would open the list too.
      "enter" => {
        key.prevent_default()
        finish()
      }
      "mod+z" => {
        key.stop_propagation()
        cancel()
      }
      else => {}
    }
  }

  // A letter acts on the list at its keypress. A pick from the open list is a click with no count.
  fn listen(list: HTMLElement) {
    list.on_keypress(_ => key_press())
    list.on_click(click => if click.detail == 0 { finish() })
  }

  <select
    value={if @is_waiting { @reached } else { saved }}
    on.mount={listen(element)}
    on.keydown={press(event)}
    on.keyup={if event.key == "Escape" { cancel() }}
    on.change={reach(value, browser.event_of(event.handle)?.is_trusted else false)}
    on.blur={if has_left_field() { finish() } else { finish_unless_canceled.stop() }}
    ...
  >
    children()
  </select>
}
