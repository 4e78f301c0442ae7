.scroller { overflow-x: auto; scrollbar-width: thin }
.sheet { --head: 210px; position: relative; width: calc(var(--head) + var(--width)); min-width: 100%; overflow: clip }
h3 { margin: 0 auto 0 0 }

.ruler { position: relative; height: 32px; background: rgb(255 255 255 / 0.03) }

.ruler span {
  position: absolute;
  bottom: 0;
  padding: 0 0 3px 4px;
  border-left: 1px solid var(--border);
  color: var(--muted-foreground);
  font-size: 11px;
}

/* The slider is unseen, and covers the ruler so that any part of that can be dragged. */
input { position: absolute; inset: 0; width: 100%; height: 100%; margin: 0; appearance: none; opacity: 0; cursor: ew-resize }
input::-webkit-slider-thumb { appearance: none; width: 1px; height: 32px }
input::-moz-range-thumb { width: 1px; border: 0 }
.ruler:has(input:focus-visible) { outline: 2px solid var(--ring); outline-offset: -2px }

.playhead {
  position: absolute;
  inset: 0 auto 0 var(--head);
  z-index: 2;
  width: 2px;
  background: white;
  pointer-events: none;
}

.playhead::before {
  content: "";
  position: absolute;
  left: -6px;
  border: 7px solid transparent;
  border-top: 10px solid white;
}

@media (width < 700px) {
  .sheet { --head: 150px }
}
