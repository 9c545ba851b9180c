.scroller { overflow-x: auto; border-radius: 14px 14px 0 0; scroll-padding-left: 180px }

/* The gauges take the first column. All that's in the second is divided equally among the stops. */
.board {
  --side: 156px;
  --inset: 14px;
  display: grid;
  grid-template-columns: var(--side) minmax(0, 1fr);
  min-width: calc(var(--side) + 2 * var(--inset) + var(--stops) * 100px);
}

.board :global(.board-side) { position: sticky; left: 0; z-index: 4; background: var(--panel) }
.lanes { display: contents }

.corner { display: flex; flex-direction: column; gap: 10px; padding: 14px 4px 10px 14px }
h2 { margin: 0; font-size: 17px }
.moment { display: grid; margin: auto 0 0; font-size: 13px }
.moment span { overflow: hidden; text-overflow: ellipsis; white-space: nowrap }

.axis { display: flex; margin: 0 var(--inset); padding: 2px 0 8px; color: var(--quiet) }
.axis span { display: grid; flex: 1; place-items: center }
.axis [data-phase="refill"] { flex: 3 }
.axis [data-phase="drive"] { opacity: 0.55 }
.axis .selected { color: var(--ink); opacity: 1 }
.axis :global(svg) { width: 14px; height: 14px }

footer {
  display: flex;
  flex-wrap: wrap;
  gap: 4px 16px;
  padding: 9px 14px;
  border-top: 1px solid var(--rule);
  color: var(--quiet);
  font-size: 12px;
}

footer span { display: flex; align-items: center; gap: 5px }
.dashes { width: 22px; border-top: 2px dashed var(--short) }
.hint { margin-left: auto; color: var(--ink) }

@media (width < 640px) {
  .scroller { scroll-padding-left: 110px }
  .board { --side: 92px }
  .corner { padding-left: 8px }
  .moment span { max-height: 3lh; white-space: normal }
  .hint { margin-left: 0 }
}
