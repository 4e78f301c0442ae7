.transport { display: flex; flex-wrap: wrap; justify-content: end; align-items: center; gap: 4px }
.play { min-width: 6.2em }
.clock { margin-inline: 8px auto; color: var(--muted-foreground); font-variant-numeric: tabular-nums; white-space: nowrap }
.clock b { color: var(--foreground) }
