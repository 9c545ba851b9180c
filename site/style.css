@import "stet/look";

@palette { color: #38bdf8; gray: cool }

:root {
  --font-size: 14px;
  --radius: 8px;
  --readout: ui-monospace, "SF Mono", Menlo, Consolas, "Liberation Mono", monospace;

  --night: #090e15;
  --panel: #111923;
  --raised: #192432;
  --rule: #253346;
  --ink: #e8eff7;
  --quiet: #93a4b8;

  --background: var(--night);
  --border: var(--rule);

  --fresh: #45c8ff;
  --waste: #c4a2ff;
  --battery: #b9ec5e;

  --safe: #4ade9b;
  --tight: #ffbf47;
  --short: #ff7474;
}

html, body { background: var(--night); color: var(--ink) }

/* Whatever is about one resource takes that resource's color. */
[data-resource="fresh"] { --hue: var(--fresh) }
[data-resource="waste"] { --hue: var(--waste) }
[data-resource="battery"] { --hue: var(--battery) }

[data-tone="safe"] { --tone: var(--safe) }
[data-tone="tight"] { --tone: var(--tight) }
[data-tone="short"] { --tone: var(--short) }
[data-tone="neutral"] { --tone: var(--fresh) }

.panel {
  min-width: 0;
  border: 1px solid var(--rule);
  border-radius: 14px;
  background: var(--panel);
}

dialog, .floating-panel[role="menu"] { border: 1px solid var(--rule); background: var(--panel) }

.eyebrow {
  margin: 0;
  color: var(--quiet);
  font-size: 11px;
  font-weight: 700;
  letter-spacing: 0.08em;
  text-transform: uppercase;
}

.figure { font-family: var(--readout); white-space: nowrap }
.note { margin: 0; color: var(--quiet); font-size: 12px }

.block { display: grid; gap: 4px; padding: 10px 12px; border-radius: 10px; background: var(--raised) }
.block > .eyebrow { margin-bottom: 4px }

.segmented { display: flex; width: 100%; background: var(--night) }
.segmented button { flex: 1; padding-inline: 4px }
.segmented [aria-pressed="true"] { background: var(--rule); color: var(--hue, var(--ink)) }
