text { fill: rgb(255 255 255 / 0.6); font-size: 12px; text-anchor: middle }
.mark { cursor: pointer }
rect { fill: transparent }
ellipse { fill: none; stroke: rgb(255 255 255 / 0.22) }
.mark:hover ellipse { fill: rgb(255 255 255 / 0.25) }
.chosen ellipse { stroke: var(--lasting); stroke-width: 2 }
path { fill: var(--lasting); stroke: rgb(0 0 0 / 0.5); pointer-events: none }
