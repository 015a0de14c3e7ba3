.next {
  display: flex;
  flex-wrap: wrap;
  gap: 1rem 2rem;
  align-items: center;
  justify-content: space-between;
  padding: 1.5rem 1.75rem;
  border-color: color-mix(in srgb, var(--primary) 30%, transparent);
  background: color-mix(in srgb, var(--primary) 7%, var(--card));
}

.next h2 { margin-block: 0.25rem; font-size: 1.5rem; overflow-wrap: anywhere }
