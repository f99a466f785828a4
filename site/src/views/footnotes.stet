// The strip under the timetable: its key, or a notice that it's showing a preview.
import icons { Icon }
import ../state/screen { Preview }

table caption(preview: Preview) -> Str {
  :offer           => "The year with this offer. The shaded months are new."
  :mend            => "The year, mended. The shaded months are new."
  :look_ahead_mend => "The months after the year, with this chain. The shaded months are new."
  :blockage        => "The blocked chain, as far as it goes. This isn’t on offer."
}

pub view Footnotes() {
  if screen.preview is some(kind) and screen.previewed is not none {
    <footer class="previewing">
      <p role="status"><b>"Preview. "</b>{caption(kind)}</p>
      <button class="small" on.click={screen.end_preview()}>"End preview"</button>
    </footer>
  } else {
    <footer>
      <p><Icon name={icons.arrow_down}/>"Moves up: drag to another month"</p>
      <p><Icon name={icons.lock}/>"Promised to parents"</p>
      <p><span class="leaves"></span>"Leaves"</p>
      <p><b>"costs 4 "</b>"Places lost to the youngest child’s ratio"</p>
    </footer>
  }
}
