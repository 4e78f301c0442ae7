.stage {
  position: relative;
  aspect-ratio: 16 / 9;
  container-type: inline-size;
  overflow: hidden;
  border-radius: var(--radius);
  background: black;
  user-select: none;
}

svg { display: block; width: 100%; height: 100%; transition: filter 0.6s }
.dimmed svg { filter: brightness(0.45) saturate(0.6) }
.camera { transition: scale 0.7s ease-in-out, translate 0.7s ease-in-out }

/* The letterbox's bars. */
.stage::before {
  content: "";
  position: absolute;
  inset: 0;
  z-index: 1;
  border-block: 0 solid black;
  transition: border-width 0.5s;
  pointer-events: none;
}

.letterboxed::before { border-block-width: 6.5cqw }

text {
  fill: rgb(255 255 255 / 0.85);
  font-size: 12px;
  text-anchor: middle;
  paint-order: stroke;
  stroke: rgb(0 0 0 / 0.45);
  stroke-width: 3;
}

@media (prefers-reduced-motion: reduce) {
  .camera { transition: none }
}

@container (width < 480px) {
  text { font-size: 20px }
}
