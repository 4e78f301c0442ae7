h3 { margin: 4px 0 -4px }
.variations { display: flex; gap: 3px }
button { display: grid; flex: 1; place-items: center; max-width: 42px; height: 38px; border-radius: 6px; font-size: 19px }
button:hover { background: var(--accent) }
button[aria-pressed=true] { background: var(--accent); box-shadow: inset 0 0 0 1.5px var(--primary) }
