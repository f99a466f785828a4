// Small parts that several panels share.
import ../rules/calendar { Month, Weekday, months_from }
import ../state/screen { Preview }
import ../words/line { Line }

pub view DayPicker(days: [Weekday], on.pick: List<Weekday>) {
  <fieldset>
    <legend>"Days"</legend>
    <div class="day-picker">
      for day in Weekday.all {
        <button
          type="button"
          aria-label={day.label}
          aria-pressed={days.has(day)}
          on.click={on.pick(Weekday.all.filter(other => days.has(other) != (other == day)))}
        >
          {day.short}
        </button>
      }
    </div>
  </fieldset>
}

// A chain is drawn like the stops on a railway line, and a blocked one ends at a buffer.
pub view ChainLines(lines: [Line], is_blocked: Bool = false) {
  <ol class="chain" class.blocked={is_blocked}>
    for at, line in lines key at { <li><b>{line.lead}</b>" "<span>{line.detail}</span></li> }
  </ol>
}

pub view PreviewButton(kind: Preview, children: view(), ...button) {
  <button aria-pressed={screen.preview == kind} on.click={screen.toggle_preview(kind)} ...>
    children()
  </button>
}

// Accepts the chain that `lines` tell. Another chain gets another button, so it doesn't inherit a
// press or the focus, and the rest of a double click never counts, however slow it is.
pub view AcceptButton(lines: [Line], children: view(), on.accept) {
  <button
    key={lines.map(line => line.lead).join(" ")}
    class="primary"
    on.click={if event.click_count <= 1 { on.accept() }}
  >
    children()
  </button>
}

// The months for a list to offer, which always include the one that's chosen.
pub fn month_choices(first: Month, until: Month, chosen: Month?) -> List<Month> {
  var months = months_from(first, until)
  if chosen is some(month) and not months.has(month) { months.push(month) }
  months.sorted()
}
