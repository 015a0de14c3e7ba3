article { padding: clamp(1.25rem, 4vw, 2.5rem) }
article > header { display: grid; gap: 0.5rem; margin-bottom: 1.5rem; padding-bottom: 1.25rem; border-bottom: 1px solid var(--border) }
article > footer { justify-content: space-between; margin-top: 2rem; padding-top: 1.25rem; border-top: 1px solid var(--border) }
.top { justify-content: space-between }
.top a:not(:hover) { text-decoration: none }
h1 { font-size: clamp(1.5rem, 4vw, 2rem); overflow-wrap: anywhere }

.facts { display: grid; grid-template-columns: 1fr 1fr; gap: 1rem; margin: 0 }
.facts dt { color: var(--muted-foreground); font-size: 0.85rem }
.facts dd { margin: 0; font-size: 1.1rem; font-weight: 600 }
.facts dd.muted { font-size: 0.85rem; font-weight: 400 }
