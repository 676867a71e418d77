// The panel that shows the whole surface, from above or in three dimensions.
import widgets/tabs
import ../state/document
import ./margin_map { MarginMap }
import ./relief { Relief, TurnSlider }
import ./words

table Picture | label: Str {
  margins     | "Margin"
  relief      | "3D"
}

pub view SurfacePanel() {
  var picture = Picture.margins

  <section class="panel" aria-label="The whole surface">
    <header>
      <tabs.Tabs
        id="pictures"
        aria-label="Pictures"
        items={Picture.all}
        selected={@picture}
        on.select={@picture = value}
      >
        view label(item) { {item.label} }
      </tabs.Tabs>
      <p class="usage">{words.usage(document.current.limits, document.current.ceiling)}</p>
    </header>
    <tabs.Panel id="pictures">
      if @picture == :margins { <MarginMap/> } else { <Relief/> }
      <ul class="legend">
        <li class="over">"Over"</li>
        if @picture == :margins { <li class="close">"Within 5 %"</li> }
        <li class="under">"Under"</li>
        <li class="unused">"Unused"</li>
        <li class="untested">"Untested"</li>
      </ul>
      <div class="hint">
        if @picture == :margins {
          "Drag a tab on the top or the left to move that column or row."
        } else {
          <TurnSlider/>
        }
      </div>
    </tabs.Panel>
  </section>
}
