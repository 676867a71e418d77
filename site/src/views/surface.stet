// The panel that shows the whole surface.
import ../state/document
import ./margin_map { MarginMap }
import ./words

pub view SurfacePanel() {
  <section class="panel" aria-label="The whole surface">
    <header>
      <h2>"Margin"</h2>
      <p class="usage">{words.usage(document.check)}</p>
    </header>
    <MarginMap/>
    <ul class="legend">
      <li class="over">"Over"</li>
      <li class="close">"Within 5 %"</li>
      <li class="under">"Under"</li>
      <li class="unused">"Unused"</li>
      <li class="untested">"Untested"</li>
    </ul>
    <p class="hint">
      "Drag the map's points along the top and the left to move its columns and rows."
    </p>
  </section>
}
