.answers { display: grid; gap: 4px; padding-left: 8px; border-left: 2px solid var(--choice) }
.link { justify-self: start; font-size: 12.5px }
.answer { display: flex; gap: 2px }
.answer input { flex: 1; min-width: 0 }

.stakes {
  padding: 6px 10px;
  border-radius: var(--radius);
  background: color-mix(in srgb, var(--asks) 14%, transparent);
  font-size: 12.5px;
  overflow-wrap: anywhere;
}

.stakes b { color: var(--asks) }
.stakes ul { margin: 2px 0 0; padding-left: 16px }
.stakes li { margin: 0 }
