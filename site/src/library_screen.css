.search { width: 100%; max-width: none; min-height: 2.9rem; font-size: 1.05rem }
.topics { display: flex; flex-wrap: wrap; gap: 0.4rem }
.topics button { border-radius: 2rem }
.topics [aria-pressed=true] { border-color: var(--primary); background: var(--primary); color: var(--primary-foreground) }
