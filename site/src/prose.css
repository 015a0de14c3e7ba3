.prose { display: grid; gap: 0.9em; font-size: 1.05rem; line-height: 1.65; overflow-wrap: anywhere }
.prose > * { margin: 0 }
h2 { font-size: 1.3rem }
h2:not(:first-child) { margin-top: 0.6em }
ol, ul { padding-inline-start: 1.6em }
li { padding-inline-start: 0.3em }
li + li { margin-top: 0.4em }
li::marker { color: var(--primary-text); font-weight: 600 }

blockquote {
  padding: 0.7em 1em;
  border-inline-start: 3px solid var(--primary);
  border-radius: 0 var(--radius) var(--radius) 0;
  background: var(--muted);
  color: inherit;
}
