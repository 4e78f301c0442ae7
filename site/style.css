@import "stet/look";

@palette { color: #f2b447; gray: cool }

:root {
  --font-size: 14px;
  --spacing: 3.5px;
  --radius: 8px;

  /* The colors of the tracks, and of the three verdicts. */
  --choice: #c4a3ff;
  --lasting: #ffd479;
  --temporary: #8f9bb3;
  --same: #4cc38a;
  --asks: #f5a524;
  --differs: #f4695f;
}

.portrait { flex: none; width: 1.5em; height: 1.5em }

h2 { margin: 0; font-size: 1.1rem }
dialog.confirm h2 { margin-bottom: 16px; overflow-wrap: anywhere }

h3 {
  margin: 0 0 6px;
  color: var(--muted-foreground);
  font-size: 11px;
  font-weight: 600;
  letter-spacing: 0.06em;
  text-transform: uppercase;
}

/* The stage takes what height the timeline leaves, and the side panels share the spare width. */
.editor {
  --stage-width: max(560px, (100dvh - 510px) * 16 / 9);
  --columns: minmax(290px, 1fr) minmax(0, var(--stage-width)) minmax(370px, 1fr);
}

.editor main {
  display: grid;
  grid-template: "inspector theater findings" auto "timeline timeline findings" 1fr / var(--columns);
  gap: 10px;
  padding: 10px;
}

.panel { min-width: 0; padding: 14px; border: 1px solid var(--border); border-radius: var(--radius); background: var(--card) }
.theater { grid-area: theater; display: grid; align-content: start; gap: 8px }
.findings { grid-area: findings }
.timeline { grid-area: timeline; align-self: start; padding: 0; overflow: hidden }

/* A row of the timeline has a head that stays put, and then a part that scrolls. */
.timeline-row { display: grid; grid-template-columns: var(--head) var(--width) }
.timeline-row + .timeline-row { border-top: 1px solid rgb(255 255 255 / 0.05) }

.row-head {
  position: sticky;
  left: 0;
  z-index: 3;
  display: flex;
  align-items: center;
  gap: 6px;
  min-width: 0;
  padding-inline: 10px 4px;
  border-right: 1px solid var(--border);
  background: var(--card);
  font-size: 13px;
  white-space: nowrap;
}

/* The inspector is as tall as the stage, and scrolls if it needs more. */
.inspector { grid-area: inspector; contain: size; overflow-y: auto; padding: 10px 14px; scrollbar-width: thin }
.fields { display: grid; grid-template-columns: minmax(0, 1fr); gap: 10px }
.fields > header { display: flex; align-items: center; gap: 2px; margin-inline: -8px }
.fields > header h2 { margin-right: auto }
.fields p { margin: 0 }
.fields label { gap: 3px }
.pair { display: grid; grid-template-columns: repeat(2, minmax(0, 1fr)); gap: 8px }

@media (width < 1180px) {
  .editor main {
    grid-template: "inspector theater" "timeline timeline" "findings findings" / 290px minmax(0, 1fr);
  }

  .inspector { min-height: 360px }
}

@media (width < 760px) {
  .editor main { grid-template: "theater" "timeline" "inspector" "findings" / minmax(0, 1fr) }
  .inspector { contain: none; min-height: 0 }
}
