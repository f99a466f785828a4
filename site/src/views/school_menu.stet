// What can be done with the school as a whole.
import browser
import icons { Icon }
import json
import uploads
import widgets/dialog
import widgets/menus
import widgets/toasts
import ../rules/sample { sample_school }
import ../rules/school { School }
import ../state/plan
import ../state/screen

pub view SchoolMenu() {
  <menus.Popover class="ghost small" popup_label="The school’s file" popup_class="school-menu">
    view label() { "File"<Icon name={icons.chevron_down}/> }
    <button class="ghost" on.click={save_copy()}>"Save a copy"</button>
    <uploads.FileButton
      class="ghost"
      accept=".json"
      multiple={false}
      on.files={for file in value { open_copy(file) }}
    >
      "Open a copy"
    </uploads.FileButton>
    <button class="ghost" on.click={print()}>"Print"</button>
    <hr/>
    <button class="ghost" on.click={remove_children()}>"Remove all children"</button>
    <button class="ghost" on.click={replace_school(sample_school(plan.this_month), :sample)}>
      "Restore the sample"
    </button>
  </menus.Popover>
}

fn save_copy() {
  menus.close_popover()
  Files.download(File([json.encode(plan.school)], "room-year.json"))
}

fn print() {
  menus.close_popover()
  Window.print()
}

action open_copy(file: File) {
  skip if running

  text = await Files.read_text(file) else ""
  if json.try_decode<School>(text) is some(school) and school.is_plausible() {
    replace_school(school, :opened)
  } else {
    toasts.show("That file isn’t a plan that this page can read.", kind: :error)
  }
}

table Replacement | question: Str                        | answer: Str   | description: Str {
  cleared         | "Remove all the children?"           | "Remove them" | "removing all the children"
  sample          | "Replace this plan with the sample?" | "Replace it"  | "restoring the sample"
  opened          | "Replace this plan with the file’s?" | "Replace it"  | "opening a copy"
}

action replace_school(school: School, kind: Replacement) {
  skip if running

  if await confirm(kind) { switch_to(school, kind) }
}

// The plan is read after the answer, since another tab may change the rooms in the meantime.
action remove_children() {
  skip if running

  if await confirm(:cleared) { switch_to(School { ..plan.school, children: [] }, :cleared) }
}

fn confirm(kind: Replacement) -> Bool {
  menus.close_popover()
  detail = "You can undo this until you close or reload the page."
  await dialog.confirm(kind.question, detail: detail, accept: kind.answer)
}

fn switch_to(school: School, kind: Replacement) {
  if plan.change(school, kind.description) { screen.show_tab(:trial) }
}
