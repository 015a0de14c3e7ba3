.doubts {
  display: grid;
  gap: 0.7rem;
  padding: 1rem 1.25rem;
  border: 1px solid color-mix(in srgb, var(--destructive) 35%, transparent);
  border-radius: var(--radius);
  background: color-mix(in srgb, var(--destructive) 6%, var(--card));
}

.doubts h2 { display: flex; margin: 0; gap: 0.5rem; align-items: center; color: var(--destructive); font-size: 1.05rem }
.doubt { overflow-wrap: anywhere; white-space: pre-line }
.doubt p { margin: 0 }
