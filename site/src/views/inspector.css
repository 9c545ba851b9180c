aside { display: flex; flex-direction: column; overflow: hidden }

aside :global([role="tablist"]) { flex: none; margin: 0; padding: 4px 14px 0 }

.contents { margin: 0; display: grid; grid-template-columns: minmax(0, 1fr); align-content: start; gap: 10px; padding: 14px }

/* It scrolls by itself, so that the traces stay in sight while a slider is dragged. */
@media screen and (width >= 1100px) {
  aside { position: sticky; top: 12px; grid-area: 1 / 2 / 4; height: calc(100vh - 68px) }
  .contents { overflow-y: auto; scrollbar-width: thin }
}

.handle { display: none }

@media screen and (width < 1100px) {
  aside { position: fixed; inset: auto 0 0; z-index: 10; border-radius: 14px 14px 0 0; box-shadow: 0 -8px 28px #000 }
  .contents { height: 38dvh; overflow-y: auto; overscroll-behavior: contain }
  aside:not(.up) > :global(:not(.handle)) { display: none }
  aside:not(.up) .handle { padding-bottom: 14px }

  .handle { display: flex; align-items: center; justify-content: space-between; padding: 12px 14px 4px; color: var(--tone); font-weight: 700 }
  .handle span { overflow: hidden; text-overflow: ellipsis; white-space: nowrap }
}
