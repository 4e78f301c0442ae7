/* It stays in sight as the page scrolls, above the timeline's own sticky parts. */
.pinned { position: sticky; top: 0; z-index: 4; padding: 8px 10px 4px; background: var(--background) }
p { margin: 0 }
