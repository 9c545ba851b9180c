form { gap: 12px }
header { --portrait-size: 104px; display: grid; justify-items: center; gap: 6px }
h2 { margin: 0; font-size: 20px }

/* This comes and goes as a button is pressed. It always has its room, or the press would miss. */
.mistake { grid-column: 1 / -1; min-height: 2lh; margin: 0; color: var(--short); font-size: 12px; line-height: 15px }
