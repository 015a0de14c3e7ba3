.limits { --column-width: 8rem; --gap: 1rem }
.ladders { display: grid; grid-template-columns: auto 1fr; gap: 0.25rem 1rem; margin: 0 }
.ladders dt { color: var(--muted-foreground) }
.ladders dd { margin: 0; font-weight: 500 }
