.need { display: flex; align-items: center; gap: 4px; margin-bottom: 4px; color: var(--muted-foreground) }
.need > :global(:is(select, input)) { flex: none; width: 84px; min-width: 0; height: 26px; min-height: 0; padding-block: 0; font-size: 12.5px }
.need > select:first-child { flex: 1; text-overflow: ellipsis }
.need > :global(input) { width: 72px }
