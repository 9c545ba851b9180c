.cards { margin: 10px var(--inset) 8px }

/* The cards are all one width, with no gaps, so that each lines up with its steps. */
.cards :global(ul) { display: grid; grid-auto-columns: minmax(0, 1fr); grid-auto-flow: column; gap: 0; margin: 0 }
.cards :global(li) { position: relative; align-items: stretch; padding: 0 3px; border: 0; background: none }
.cards :global(li:only-child) { justify-self: center; width: min(100%, 160px) }
.cards :global(li > button:not(.stop)) { position: absolute; top: 0; left: 0; z-index: 1; scale: 0.8 }

.stop {
  display: grid;
  grid-template-columns: minmax(0, 1fr);
  align-content: start;
  justify-items: center;
  gap: 2px;
  width: 100%;
  height: 100%;
  padding: 8px 2px 5px;
  border: 1px solid transparent;
  border-radius: 10px;
  background: var(--raised);
  text-align: center;
}

.stop:hover { border-color: var(--quiet) }
.stop[aria-current="true"] { border-color: var(--tone); background: color-mix(in srgb, var(--tone) 10%, var(--raised)) }

strong, small { max-width: 100%; overflow: hidden; text-overflow: ellipsis; white-space: nowrap }
strong { font-size: 15px; line-height: 18px }
small { color: var(--quiet); font-size: 11px; line-height: 14px }
.traits { height: 28px }
.reason { height: 14px; color: var(--tone) }

.tap { display: grid; place-items: center; height: var(--portrait-size, 56px); color: var(--fresh) }
.tap :global(svg) { width: 34px; height: 34px }
.stop[data-tone="neutral"] { border: 1px dashed var(--fresh) }

.outcome {
  margin-top: 3px;
  padding: 0 8px;
  border-radius: 10px;
  background: color-mix(in srgb, var(--tone) 16%, transparent);
  color: var(--tone);
  font-size: 11.5px;
  font-weight: 700;
  line-height: 20px;
  white-space: nowrap;
}

:is([data-tone="tight"], [data-tone="short"]) .outcome { background: var(--tone); color: var(--night) }

@media (height < 780px) {
  .cards { --portrait-size: 42px }
}
