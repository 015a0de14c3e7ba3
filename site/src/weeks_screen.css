figure { display: grid; gap: 1rem; margin: 0 }
figcaption { --gap: 0.25rem 1.5rem; font-size: 0.88rem }
figcaption i { display: inline-block; width: 0.75rem; height: 0.75rem; margin-inline-end: 0.4rem; border-radius: 2px }

.due { background: light-dark(#c98217, #f0b45c) }
.scheduled { background: var(--primary) }
.repeat { background: color-mix(in srgb, var(--primary) 35%, var(--card)) }

/* The bars lie down on a phone, and stand up where there's room. */
.chart { display: grid; gap: 0.15rem }
.column { display: flex; flex-direction: row-reverse; gap: 0.5rem; align-items: center; padding: 0.4rem; border-radius: var(--radius); color: inherit; text-decoration: none }
.column:hover { background: var(--muted) }
.column[aria-pressed=true] { background: color-mix(in srgb, var(--primary) 9%, transparent); font-weight: 600 }
.track { display: flex; flex: 1; height: 1.5rem }
.track b { align-self: center; padding-inline: 0.4rem }
.part { flex-shrink: 0 }
.name { width: 8rem; font-size: 0.85rem }

@media (width >= 50rem) {
  .chart { grid-auto-columns: minmax(0, 1fr); grid-auto-flow: column }
  .column { flex-direction: column; justify-content: start }
  .track { flex: none; flex-direction: column-reverse; width: 65%; height: 13rem; border-bottom: 2px solid var(--border) }
  .name { width: auto; text-align: center; white-space: normal }
}
