.castle { --sky-top: #0d1333; --sky-bottom: #3a3f7d; --wall: #4a4e6e; --distant: #0b0f29; --far: #45445f; --near: #25243a }
.vault { --sky-top: #141a26; --sky-bottom: #2b3d4d; --wall: #41586b; --far: #364a58; --near: #18222c }
.forest { --sky-top: #4b4a8c; --sky-bottom: #ff9e6b; --wall: #6b4a32; --distant: #27444a; --far: #4d6b3e; --near: #243a27 }

.sky-top { stop-color: var(--sky-top) }
.sky-bottom { stop-color: var(--sky-bottom) }
.floor-far { stop-color: var(--far) }
.floor-near { stop-color: var(--near) }
.wall { fill: var(--wall) }
.log { stroke: #3d2819 }
.distant { fill: var(--distant) }
.mortar { stroke: rgb(0 0 0 / 0.2); stroke-width: 2 }
.stone { fill: rgb(255 255 255 / 0.045) }

.leaf { transition: transform 0.6s }
.leaf.open { transform: scaleX(0.16) }
.spill { fill: #ffdf9e; opacity: 0; transition: opacity 0.6s }
.spill.open { opacity: 0.16 }
