// What the director is looking at.
import ../rules/school { School }
import ./trial

pub type Preview = offer | blockage

// Only the kind of preview is kept. Its plan follows the school and the question.
pub var preview: Preview? = none

pub live previewed: School? = match @preview {
  none => none
  some(:offer) => trial.offer?.chain.after
  some(:blockage) => trial.blockage?.plan
}

pub fn toggle_preview(kind: Preview) {
  @preview = if @preview == kind { none } else { kind }
  newcomer = @previewed?.children.last() else return
  Window.scroll_to("room-{newcomer.steps[0].room}")
}

pub fn end_preview() { @preview = none }
