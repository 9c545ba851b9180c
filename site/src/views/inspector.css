aside { display: flex; flex-direction: column; overflow: hidden }

aside :global([role="tablist"]) { flex: none; margin: 0; padding: 4px 14px 0 }

.contents { margin: 0; display: grid; grid-template-columns: minmax(0, 1fr); align-content: start; gap: 10px; padding: 14px }

/* It scrolls by itself, so that the traces stay in sight while a slider is dragged. */
@media screen and (width >= 1100px) {
  aside { position: sticky; top: 12px; grid-area: 1 / 2 / 4; height: calc(100vh - 68px) }
  .contents { overflow-y: auto; scrollbar-width: thin }
}
