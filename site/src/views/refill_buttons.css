.caption { padding-left: 14px; color: var(--fresh); font-size: 12px; line-height: 24px }
.gaps { position: relative; height: 32px; margin: 0 var(--inset) }

.gap, .closed {
  position: absolute;
  gap: 3px;
  height: 24px;
  min-height: 0;
  padding: 0 9px 0 7px;
  border: 1px dashed #45c8ff80;
  border-radius: 12px;
  background: var(--panel);
  color: var(--fresh);
  font-size: 12px;
  box-shadow: none;
  translate: -50%;
}

.closed { display: flex; align-items: center; border: 1px solid var(--rule); color: var(--quiet); white-space: nowrap }

/* This points up at the gap between the two cards. */
:is(.gap, .closed)::before { content: ""; position: absolute; bottom: 100%; left: 50%; height: 12px; border-left: 1px solid #45c8ff80 }
.closed::before { border-color: var(--rule) }
.gap:hover, .gap.best { border-style: solid; background: var(--fresh); color: var(--night); font-weight: 700 }
.gap.costly { border-color: var(--tight); color: var(--tight) }
.gap.costly:is(:hover, .best) { background: var(--tight); color: var(--night) }
.mark { display: flex; flex: none; align-items: center; height: 1lh }

.suggestion {
  flex: none;
  gap: 10px;
  max-width: 250px;
  height: auto;
  padding: 4px 14px;
  border: 1px solid var(--fresh);
  background: #45c8ff1a;
  color: var(--fresh);
  text-align: left;
}

.suggestion:hover { background: #45c8ff33 }
.suggestion span { display: grid }
.suggestion strong { overflow: hidden; text-overflow: ellipsis; white-space: nowrap }
.suggestion small { color: var(--ink); font-size: 12px; font-weight: 400 }
.suggestion .cost { display: flex; gap: 4px; color: var(--tight); white-space: normal; overflow-wrap: anywhere }

@media (width < 640px) {
  .caption { padding-left: 8px }
  .suggestion { justify-content: start; max-width: 100% }
}
