.sum { position: relative; padding: 8px 12px 6px; border-radius: 10px; background: var(--raised) }

h3 { display: flex; align-items: baseline; justify-content: space-between; gap: 8px; margin: 0 0 3px; font-size: 14px }
h3 small { color: var(--quiet); font-size: 11px; font-weight: 400 }
h3 strong { color: var(--hue); font-size: 16px }
.negative h3 strong { color: var(--short) }

.line { display: flex; align-items: start; gap: 8px; line-height: 26px }
.operator { flex: none; min-width: 12px; color: var(--hue); font-weight: 700; text-align: center }
.label { flex: 1 }
.link { color: inherit; text-decoration: underline dotted var(--quiet) }
