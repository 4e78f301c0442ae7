header { display: grid; grid-template-columns: var(--columns); align-items: center; gap: 6px 10px; padding: 8px 10px 0 }
.middle { display: flex; flex-wrap: wrap; align-items: center; gap: 6px 10px }
h1 { display: flex; align-items: center; gap: 8px; margin: 0; padding-left: 6px; font-size: 1.2rem }
h1 :global(svg) { color: var(--primary) }

.title { flex: 1 1 140px; width: 0; font-size: 1.1rem; font-weight: 600; text-overflow: ellipsis }
.title:not(:hover, :focus) { border-color: transparent; background: none; box-shadow: none }
.commands { display: flex; justify-content: end; gap: 2px }

.safe, .unsafe { display: flex; align-items: center; gap: 6px; height: 30px; padding-inline: 12px; border-radius: 15px; font-weight: 600 }
.safe { background: color-mix(in srgb, var(--same) 18%, transparent); color: var(--same) }
.unsafe { background: color-mix(in srgb, var(--asks) 18%, transparent); color: var(--asks) }
.unsafe:hover { background: color-mix(in srgb, var(--asks) 28%, transparent) }

@media (width < 1180px) {
  header { display: flex; flex-wrap: wrap; justify-content: space-between }
  .middle { flex: 1 0 100%; order: 1 }
  .commands { flex-wrap: wrap }
}
