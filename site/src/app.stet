// An editor for a battery's charging limits, which checks them against a tested ceiling.
import widgets/tooltips
import ./views/cells { CellTable }
import ./views/top_bar { TopBar }

view Page() {
  <div class="app">
    <TopBar/>
    <main>
      <section class="panel editor" aria-label="Tables"><CellTable/></section>
    </main>
    <tooltips.Tooltips/>
  </div>
}
