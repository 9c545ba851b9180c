/* The margin gives a finger more to aim at, without making the legend any taller. */
label { gap: 6px; margin: -8px 0; padding: 8px 0; color: var(--ink); font-size: 12px }

@media (width < 640px) {
  label { flex-basis: 100%; margin-bottom: 0 }
}
