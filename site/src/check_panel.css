.check-panel { gap: 1rem }
.check-panel.due { border-color: var(--primary); box-shadow: 0 0 0 3px color-mix(in srgb, var(--primary) 14%, transparent) }
.choice { display: grid; gap: 0.3rem }
.choice > :first-child { width: 100%; justify-content: center }
.choice small { color: var(--muted-foreground); text-align: center }
.passed { margin: 0; padding-block: 0.5rem; text-align: center }
.next-due { min-width: 0; padding-top: 1rem; border-top: 1px solid var(--border); text-align: center }
.next-due a { width: 100%; height: auto; padding-block: 0.4rem; justify-content: space-between }
.next-due span { overflow-wrap: anywhere; text-align: start; white-space: normal }
