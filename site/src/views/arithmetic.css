header { display: flex; align-items: center }
h2 { flex: 1; margin: 0; font-size: 18px; overflow-wrap: anywhere }

.segmented { display: flex; width: 100% }
.segmented button { flex: 1 }
.segmented [aria-pressed="true"] { color: var(--hue) }

.equations { display: grid; grid-template-columns: minmax(0, 1fr); gap: 10px }

.sum { position: relative; padding: 8px 12px 6px; border-radius: 10px; background: var(--raised) }
.sum:first-child { background: color-mix(in srgb, var(--hue) 13%, var(--panel)) }
.sum:first-child strong { font-size: 20px }

/* A short stem ties each sum to the one that it explains. */
.sum + .sum::before {
  content: "";
  position: absolute;
  bottom: 100%;
  left: 17px;
  height: 10px;
  border-left: 2px solid var(--hue);
  opacity: 0.6;
}

h3 { display: flex; align-items: baseline; justify-content: space-between; gap: 8px; margin: 0 0 3px; font-size: 14px }
h3 small { color: var(--quiet); font-size: 11px; font-weight: 400 }
h3 strong { color: var(--hue); font-size: 16px }

.line { display: flex; align-items: start; gap: 8px; line-height: 26px }
.operator { flex: none; min-width: 12px; color: var(--hue); font-weight: 700; text-align: center }
.label { flex: 1 }
.link { color: inherit; text-decoration: underline dotted var(--quiet) }
