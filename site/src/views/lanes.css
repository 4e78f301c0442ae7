.track-icon { display: grid; flex: none; place-items: center; width: 22px; color: var(--tone) }
.name { flex: 1; overflow: hidden; text-overflow: ellipsis }
.lanes { position: relative }

.clip {
  position: absolute;
  display: flex;
  align-items: center;
  justify-content: start;
  gap: 3px;
  height: 22px;
  padding: 0 6px;
  overflow: hidden;
  border-radius: 5px;
  background: color-mix(in srgb, var(--tone) 26%, var(--card));
  box-shadow: inset 0 0 0 1px color-mix(in srgb, var(--tone) 55%, transparent);
  color: color-mix(in srgb, var(--tone) 35%, white);
  font-size: 12px;
  white-space: nowrap;
  cursor: grab;
}

.clip span { overflow: hidden; text-overflow: ellipsis }
.clip :global(svg) { flex: none; width: 12px; height: 12px }

/* A clip that takes no time is a flag, whose pole stands at the moment that it happens. */
.instant {
  padding-left: 8px;
  border-radius: 0 11px 11px 0;
  background: color-mix(in srgb, var(--tone) 16%, var(--card));
  box-shadow: inset 3px 0 var(--tone);
}

.needs-default { --tone: var(--asks); background: var(--asks); color: #241a05; font-weight: 600 }
.clip:hover { filter: brightness(1.2) }
.clip[aria-pressed=true] { z-index: 1; outline: 2px solid white }
.resizable::after { content: ""; position: absolute; inset: 0 0 0 auto; width: min(8px, 33%); cursor: ew-resize }
