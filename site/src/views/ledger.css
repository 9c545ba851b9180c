.ledger { padding: 14px 14px 6px }

header { display: flex; flex-wrap: wrap; align-items: baseline; gap: 2px 14px; margin-bottom: 6px }
h2 { margin: 0; font-size: 17px }

.ledger :global(tr) { --row-background: var(--panel) }
.ledger :global(:is(td, th)) { height: 32px; padding: 2px 8px; background: var(--row-background) }
.ledger :global(tr:has(.selected)) { --row-background: var(--rule) }
.title { white-space: normal }
.title small { color: var(--short) }

.reading { display: inline-flex; justify-content: end; gap: 10px; font-size: 13px }
.change { color: var(--quiet) }
.level { min-width: 8ch; color: var(--hue); font-weight: 700; text-align: right }
.alarm .level { color: var(--short) }

@media screen {
  .entries { max-height: 70vh }
}

/* On a phone each change goes above its reading, so that all three gauges still fit across. */
@media (width < 720px) {
  .ledger { padding-inline: 12px }
  .ledger :global(table) { width: 100% !important; min-width: 0 !important }
  .ledger :global(:is(col, th)) { width: 25% !important }
  .ledger :global(:is(td, th)) { padding-inline: 3px; font-size: 12px }
  .reading { flex-direction: column; align-items: end; gap: 0; font-size: 12px }
}
