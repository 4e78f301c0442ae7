.report { display: grid; grid-template-columns: repeat(auto-fit, minmax(min(100%, 330px), 1fr)); align-content: start; gap: 14px 24px }
header { grid-column: 1 / -1; display: flex; flex-wrap: wrap; align-items: center; justify-content: space-between; gap: 8px }
h2 { font-variant-numeric: tabular-nums }
p { margin: 0 }

ul { display: grid; gap: 3px; margin: 0; padding: 0 }
li { display: flex; align-items: center; gap: 8px; margin: 0; overflow-wrap: anywhere }
li > :global(svg) { flex: none; width: 21px }

.to-apply :global(svg) { color: var(--lasting) }
.undo :global(svg) { color: var(--temporary) }
.choices :global(svg) { color: var(--choice) }
.choices small { display: block; color: var(--muted-foreground) }
.must-ask small, .must-ask :global(svg) { color: var(--asks) }
.done { color: var(--muted-foreground); overflow-wrap: anywhere }

.endings { margin-bottom: 6px; font-size: 12.5px }
.endings :global(table) { width: 100%; min-width: 0 }
.endings :global(:is(th, td)) { min-width: 0; height: auto; padding: 3px 6px; vertical-align: middle }
mark { padding: 1px 4px; margin-inline: -4px; border-radius: 4px; background: rgb(244 105 95 / 0.18); color: #ff9d95 }
