// The panel that holds the two tables.
import widgets/tabs
import ../rules/project { Layer }
import ../state/document
import ../state/news
import ../state/requests
import ../state/selection
import ./cells { CellTable }
import ./toolbar { AllowancesTool, AxisTools, Toolbar }

pub view Editor() {
  <section class="panel editor" aria-label="Tables">
    <header>
      <tabs.Tabs
        id="layers"
        aria-label="Tables"
        items={Layer.all}
        selected={selection.layer}
        on.select={requests.show_table(value)}
      >
        view label(layer) { {layer.label} }
      </tabs.Tabs>
      <AllowancesTool/>
      <AxisTools/>
    </header>
    <tabs.Panel id="layers">
      <Toolbar/><CellTable/>
    </tabs.Panel>
    <footer>
      <p id="news" class="news" role="status" class.refusal={news.is_refusal}>
        if news.text.is_empty() {
          <span class="hint">{hint(document.is_sample)}</span>
        } else {
          {news.text}
        }
      </p>
      <p class="key">
        <span class="diamond"></span>"Over, between cells"<span class="fold"></span>"Unused"
      </p>
    </footer>
  </section>
}

table hint(is_sample: Bool) -> Str {
  true  => "In this made-up sample, no cell is over the ceiling, but the map is between them."
  false => "Select with Shift and the arrows, then type a current or press a command's key."
}
