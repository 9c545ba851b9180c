.own-rinse { flex: 1; min-width: 0 }
.note { height: 18px; margin: -2px 0 4px; line-height: 18px }
.link { font-size: inherit; line-height: inherit }
