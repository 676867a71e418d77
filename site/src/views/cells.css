/* The padding leaves room for marks on the last row and column. */
.cells { max-height: 72dvh; overflow: auto; padding: 0 0.5rem 0.5rem 0; scroll-padding: 2rem 0 0 4.5rem }

table {
  width: 100%;
  margin: 0;
  border: 0;
  border-collapse: separate;
  border-spacing: 0;
  font-variant-numeric: tabular-nums;
  user-select: none;
}

th, td { padding: 0; border: 0; text-align: center; vertical-align: middle; white-space: nowrap }
th { font-size: 0.85rem; font-weight: 600; color: var(--muted-foreground) }
th[scope="row"], .corner { position: sticky; left: 0; z-index: 3; width: 4.2rem; background: var(--card) }
thead th { position: sticky; top: 0; z-index: 3; background: var(--card) }
.corner { top: 0; z-index: 5; font-size: 0.8rem; color: var(--muted-foreground) }

tbody td {
  position: relative;
  min-width: 3.8rem;
  height: 2.72rem;
  line-height: 1.15;
  cursor: cell;
  border: 1px solid var(--card);
  border-radius: 4px;
  background: color-mix(in oklab, var(--heat-color) calc(7% + var(--heat) * 0.55%), var(--card));
}

.current { display: block; font-weight: 600 }
small { display: block; padding: 0 3px; font-size: 0.72rem; color: color-mix(in oklab, var(--foreground) 72%, transparent) }

td[data-kind="overshoot"] { color: white; background: var(--overshoot-fill) }
td[data-kind="overshoot"] small { color: white }
td[data-kind="untested"] { background: var(--hatching) }

/* Unused capacity folds down a cell's corner. */
td[data-kind="unused"]::before {
  content: "";
  position: absolute;
  inset: 0 0 auto auto;
  border: 6px solid var(--unused-fill);
  border-bottom-color: transparent;
  border-left-color: transparent;
}

.mark {
  position: absolute;
  z-index: 2;
  width: 11px;
  height: 11px;
  transform: translate(-50%, -50%) rotate(45deg);
  border: 1.5px solid var(--card);
  background: var(--untested);
}

.mark[data-verdict="overshoots"] { background: var(--overshoot-fill) }

table:focus-visible { outline: none }
th.active { color: var(--foreground) }

/* Each selected cell draws its own part of the range's outline. */
td[aria-selected="true"]::after {
  content: "";
  position: absolute;
  inset: -1px;
  z-index: 1;
  border: 0 solid var(--muted-foreground);
  background: color-mix(in oklab, var(--foreground) 9%, transparent);
  pointer-events: none;
}

table:focus-within td[aria-selected="true"]::after { border-color: var(--foreground) }
td.top[aria-selected]::after { border-top-width: 2px }
td.bottom[aria-selected]::after { border-bottom-width: 2px }
td.left[aria-selected]::after { border-left-width: 2px }
td.right[aria-selected]::after { border-right-width: 2px }
td.cursor[aria-selected]::after { background: none }

.lock { position: absolute; top: 1px; left: 1px; font-size: 0.58rem; line-height: 1 }

input {
  position: absolute;
  inset: 0;
  z-index: 4;
  width: 100%;
  min-width: 0;
  height: 100%;
  padding: 0;
  border-radius: 2px;
  background: var(--card);
  color: var(--foreground);
  font-weight: 600;
  text-align: center;
  scroll-margin-top: 6rem; /* This clears the top bar, where that's sticky. */
}

th button { width: 100%; padding: 0.35rem 0.3rem; white-space: nowrap; border-radius: 4px; font: inherit; color: inherit; text-align: center }
th button:hover { background: var(--muted); color: var(--foreground) }
