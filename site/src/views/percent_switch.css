label { gap: 8px; padding: 2px 4px 6px 14px; color: var(--quiet); font-size: 12px; line-height: 1.15 }

@media (width < 640px) {
  label { gap: 4px; padding: 6px 0 8px 8px; font-size: 11px }
}
