header { display: flex; align-items: center }
h2 { flex: 1; margin: 0; font-size: 18px; overflow-wrap: anywhere }

.equations { display: grid; grid-template-columns: minmax(0, 1fr); gap: 10px }

.equations :global(.sum:first-child) { background: color-mix(in srgb, var(--hue) 13%, var(--panel)) }
.equations :global(.sum:first-child strong) { font-size: 20px }

/* A short stem ties each sum to the one that it explains. */
.equations :global(.sum + .sum)::before {
  content: "";
  position: absolute;
  bottom: 100%;
  left: 17px;
  height: 10px;
  border-left: 2px solid var(--hue);
  opacity: 0.6;
}
