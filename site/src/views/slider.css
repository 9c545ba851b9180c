.slider { display: grid; flex: 1; grid-template-columns: minmax(0, 1fr) auto; align-items: center; gap: 0 8px }
.name { overflow-wrap: anywhere }

.entry { display: flex; align-items: center; gap: 5px }
.entry small { width: 34px; color: var(--quiet); font-size: 12px }
.entry input {
  width: 62px;
  height: 26px;
  min-height: 0;
  padding: 0 6px;
  border-color: var(--rule);
  border-radius: 6px;
  background: var(--night);
  text-align: right;
}

[type="range"] {
  --track: linear-gradient(90deg, var(--hue, var(--fresh)) var(--filled), #33445a 0);
  grid-column: 1 / -1;
  width: 100%;
  height: 24px;
  min-height: 0;
  margin: 0;
  background: var(--track) center / 100% 4px no-repeat;
  cursor: ew-resize;
  appearance: none;
}

[type="range"]::-webkit-slider-thumb {
  width: 16px;
  height: 16px;
  border-radius: 50%;
  background: var(--ink);
  box-shadow: 0 1px 4px #000;
  appearance: none;
}

[type="range"]::-moz-range-thumb { border: 0; border-radius: 50%; background: var(--ink) }
[type="range"]::-webkit-slider-runnable-track { background: none }
[type="range"]::-moz-range-track { background: none }
