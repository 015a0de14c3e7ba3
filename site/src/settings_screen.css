.limits { --column-width: 5.5rem; --gap: 0.75rem }
.ladders { display: grid; grid-template-columns: auto 1fr; gap: 0.25rem 1rem; align-items: baseline; margin: 0 }
.ladders dt { color: var(--muted-foreground) }
.ladders dd { margin: 0; font-weight: 500 }
form > p { margin-bottom: 0 }
