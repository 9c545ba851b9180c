.verdict {
  display: flex;
  align-items: center;
  gap: 8px 18px;
  min-height: 100px;
  padding: 10px 18px;
  border-color: color-mix(in srgb, var(--tone) 40%, var(--panel));
  background: linear-gradient(100deg, color-mix(in srgb, var(--tone) 15%, var(--panel)), var(--panel) 60%);
}

p, h2 { margin: 0 }

.score { display: grid; flex: none; justify-items: center; padding-right: 18px; border-right: 1px solid #ffffff1f }
.score strong { color: var(--tone); font-size: 36px; line-height: 1.1 }

.words { flex: 1; min-width: 0 }
.words p { margin-top: 3px; color: #bccadb; line-height: 1.4 }
.alert { margin-bottom: 8px }
h2 { font-size: 22px; line-height: 1.25; overflow-wrap: anywhere }
em { color: var(--tone); font-style: normal }

.remedies { display: flex; flex: none; flex-direction: column; gap: 4px }

@media (pointer: fine) {
  .remedies > :global(button) { min-height: 26px }
}

/* Its height changes as she drags, which mustn't push the traces under the inspector's drawer. */
@media screen and (width < 1100px) {
  .verdict { overflow-anchor: none }
}

@media (height < 780px) {
  .verdict { min-height: 84px; padding-block: 6px }
}

@media (width < 640px) {
  .verdict { flex-wrap: wrap; gap: 10px; padding: 12px }
  .score { display: none }
  .words { flex-basis: 100% }
  .remedies { flex: 1; min-width: 0; gap: 6px }
  h2 { font-size: 18px }
}
