.console { max-width: 1800px; margin: 0 auto; padding: 0 16px 24px }

header { display: flex; align-items: center; gap: 6px; min-height: 56px }
h1 { display: flex; flex: 1; align-items: center; gap: 10px; margin: 0; font-size: 17px }
h1 :global(svg) { flex: none; width: 22px; height: 22px; color: var(--fresh) }

main { display: grid; grid-template-columns: minmax(0, 1fr); align-items: start; gap: 12px }

@media screen and (width >= 1100px) {
  main { grid-template: auto auto 1fr / minmax(0, 1fr) clamp(340px, 26vw, 420px) }
}

/* The end of the page has to clear the inspector's drawer. */
@media screen and (width < 1100px) {
  .console { padding-bottom: calc(38dvh + 100px) }
}

@media (width < 640px) {
  .console { padding-inline: 8px }
  header { flex-wrap: wrap; justify-content: end; padding-block: 10px }
  h1 { flex-basis: 100% }
}
