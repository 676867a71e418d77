// An editor for a battery's charging limits, which checks them against a tested ceiling.
import widgets/tooltips
import ./rules/entry { Refusal }
import ./state/changes
import ./state/keys
import ./state/news
import ./views/editor { Editor }
import ./views/top_bar { TopBar }

view Page() {
  fn paste(event: TextEvent) {
    if event.in_text_field { return }
    changes.paste(event.text) catch Refusal(refusal) { news.warn(refusal.reason) }
  }

  // The table also gets the keys when nothing has the focus.
  <div
    class="app"
    on.keydown={if event.target_is_self { keys.press_in_table(event) }}
    on.paste={paste(event)}
  >
    <TopBar/>
    <main><Editor/></main>
    <tooltips.Tooltips/>
  </div>
}
