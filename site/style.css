@import "stet/look";

@palette { color: #0f766e; gray: cool }

/* Each file of views has its own sheet beside it. This one has what they share. */
:root {
  --font-size: 14px;
  --spacing: 3.5px;
  --radius: 8px;
  --page: light-dark(#eef1f4, #0b0e12);
  --heat-color: light-dark(#19b8a6, #0f9488);
  --passes: light-dark(#0b7050, #4fd6a4);
  --overshoot: light-dark(#c01233, #ff8095);
  --overshoot-fill: light-dark(#dc1f42, #e5304f);
  --unused: light-dark(#925600, #f7bd52);
  --unused-fill: light-dark(#f5a915, #e9a21a);
  --under-fill: light-dark(#d5f1ec, #12393a);
  --close-fill: light-dark(#86d6ca, #17706a);
  --unused-area: light-dark(#fcd98a, #8a651c);
  --overshoot-area: light-dark(#f47288, #c22a45);
  --untested: light-dark(#566070, #a3adbb);
  --hatching: repeating-linear-gradient(135deg, light-dark(#dde1e7, #303741) 0 2px, light-dark(#f5f6f8, #1b2027) 2px 7px);
}

html, body { background: var(--page) }

[data-verdict="passes"] { --tone: var(--passes) }
[data-verdict="overshoots"], [data-kind="overshoot"] { --tone: var(--overshoot) }
[data-verdict="untested"], [data-kind="untested"] { --tone: var(--untested) }
[data-kind="unused"] { --tone: var(--unused) }

.app { outline: none }

.app > main {
  display: grid;
  grid-template-columns: minmax(0, 1.6fr) minmax(0, 1fr);
  align-items: start;
  gap: 0.75rem;
  max-width: 130rem;
  margin: 0 auto;
  padding: 0.75rem;
}

.panel {
  min-width: 0;
  padding: 0.75rem;
  background: var(--card);
  border: 1px solid var(--border);
  border-radius: 12px;
}

.column { display: grid; gap: 0.75rem; min-width: 0 }

.panel > header {
  display: flex;
  flex-wrap: wrap;
  align-items: center;
  justify-content: space-between;
  gap: 0.25rem 1rem;
  margin-bottom: 0.5rem;
}

.panel h2 { margin: 0; font-size: 1rem }
.panel [role="tablist"] { margin: 0; border: 0; box-shadow: none }
.panel [role="tabpanel"] { margin: 0; padding: 0 }
.form-dialog { width: 27rem }
.wide-dialog { width: 46rem; max-width: calc(100vw - 2rem) }

/* On a narrow screen the panels make one column, with the findings right under the table. */
@media (max-width: 1150px) {
  .app > main { grid-template-columns: minmax(0, 1fr) }
  .column { display: contents }
  .editor { order: -2 }
  .findings { order: -1 }
}
