header { padding-inline: 8px }
.cast { margin: 0 -8px; padding: 0; list-style: none }
li { margin: 0 }
li button { display: flex; align-items: center; gap: 8px; width: 100%; padding: 3px 8px; border-radius: 6px }
li button:hover { background: var(--accent) }
li :global(svg) { flex: none; width: 21px; color: var(--lasting) }
li span { flex: 1; overflow: hidden; text-align: start; text-overflow: ellipsis; white-space: nowrap }
li small { color: var(--muted-foreground); white-space: nowrap }
.segmented button { flex: 1; text-transform: capitalize }
