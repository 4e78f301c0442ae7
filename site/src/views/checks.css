header {
  display: flex;
  flex-wrap: wrap;
  align-items: center;
  gap: 6px 14px;
  padding: 4px 4px 4px 10px;
  border-bottom: 1px solid var(--border);
}

.strips { border-block: 1px solid var(--border) }
.more { position: sticky; left: 0; margin: 2px 0; padding-left: 38px; font-size: 12.5px }

h2 { min-width: 196px; font-size: 1rem }
.segmented { margin-left: auto }

.tally { display: flex; flex-wrap: wrap; gap: 0 14px; margin: 0; padding: 0; color: var(--muted-foreground); font-size: 12.5px }
.tally li { display: flex; align-items: center; gap: 6px; margin: 0 }
i { width: 10px; height: 10px; border-radius: 2px; background: var(--fill) }

/* Stripes tell the verdicts apart for someone who can't go by color. */
.same { --fill: var(--same) }
.asks { --fill: repeating-linear-gradient(135deg, var(--asks) 0 4px, #9a6510 4px 7px) }
.differs { --fill: repeating-linear-gradient(45deg, var(--differs) 0 2px, #a8342c 2px 4px) }

.branch { display: flex; align-items: center; justify-content: start; gap: 8px; width: 100%; min-width: 0; height: 26px; color: var(--muted-foreground) }
.branch span { overflow: hidden; text-overflow: ellipsis; white-space: nowrap }
.branch::before { content: ""; flex: none; width: 12px; height: 12px; margin-inline: 5px 3px; border: 1.5px solid; border-radius: 50% }
.showing .branch { background: none; color: var(--foreground); font-weight: 600 }
.showing .branch::before { border: 4px solid var(--choice) }

.row-head { flex-direction: column; align-items: stretch; gap: 0 }
.lock { display: flex; align-items: center; gap: 4px; margin-top: -4px; padding: 0 0 3px 28px; color: var(--lasting); font-size: 11.5px; line-height: 1.25; white-space: normal; overflow-wrap: anywhere }
.lock :global(svg) { flex: none }
.impossible { color: var(--differs) }

.points { position: relative; opacity: 0.7 }
.showing .points, .points:hover { opacity: 1 }

.point {
  position: absolute;
  top: 5px;
  height: 16px;
  min-width: 2px;
  border-right: 1.5px solid var(--card);
  border-radius: 2px;
  background: var(--fill);
}

.point:hover { filter: brightness(1.25) }

.waiting {
  z-index: 1;
  min-width: 16px;
  margin-left: -8px;
  border: 2px solid var(--card);
  rotate: 45deg;
}
