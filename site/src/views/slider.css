.slider { display: grid; flex: 1; grid-template-columns: minmax(0, 1fr) auto; align-items: center; gap: 0 8px }
.name { overflow-wrap: anywhere }

.entry { display: flex; align-items: center; gap: 5px }
.entry small { width: 34px; color: var(--quiet); font-size: 12px }
.entry :global(input) {
  width: 62px;
  height: 26px;
  min-height: 0;
  padding: 0 6px;
  border-color: var(--rule);
  border-radius: 6px;
  background: var(--night);
  text-align: right;
}

.entry :global([aria-invalid="true"]) { border-color: var(--short) }

[type="range"] {
  grid-column: 1 / -1;
  width: 100%;
  height: 24px;
  min-height: 0;
  margin: 0;
  cursor: ew-resize;
  touch-action: pan-y pinch-zoom;
}
