.opener { border: 1px solid var(--fresh); background: none; color: var(--fresh) }
.opener:hover { background: #45c8ff33 }

.stop-plan { display: grid; grid-template-columns: minmax(0, 1fr); gap: 12px; overflow-wrap: anywhere }
h2, p, ol { margin: 0 }
h2 { font-size: 20px }
small { display: block; color: var(--quiet) }

.cost { color: var(--tight); font-weight: 700 }
.cost :global(svg) { margin-right: 6px }
.unreached strong { color: var(--short) }

ol { display: grid; gap: 4px; padding: 0; list-style: none }
li { display: flex; align-items: center; gap: 10px; padding: 8px 12px; border-radius: 10px; background: var(--raised) }
li :global(svg) { color: var(--fresh) }
li .figure { margin-left: auto; color: var(--battery); font-weight: 700 }

/* The buttons stay in sight while a long plan scrolls. The offsets cover the dialog's padding. */
footer {
  position: sticky;
  bottom: -24px;
  display: flex;
  flex-wrap: wrap;
  justify-content: end;
  gap: 8px;
  margin: -12px 0 -12px;
  padding-block: 12px;
  background: var(--panel);
}
