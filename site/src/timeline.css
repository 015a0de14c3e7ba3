li { --tone: var(--muted-foreground) }
li.confirmed { --tone: light-dark(#2c7a4b, #6fcf97) }
li.corrected { --tone: light-dark(#b06a10, #f0b45c) }
li.doubted { --tone: var(--destructive) }
ol, figure { margin: 0; padding: 0; list-style: none }

.bars { display: flex; gap: 4px; align-items: end; border-bottom: 1px solid var(--border) }
.bars li { display: grid; flex: 1; max-width: 3.5rem; margin: 0; font-size: 0.8rem; text-align: center }
.bars span { min-height: 2px; border-radius: 3px 3px 0 0; background: var(--tone); opacity: 0.8 }
figcaption { margin-top: 0.4rem; font-size: 0.85rem }

.timeline li { position: relative; display: flex; gap: 0.75rem; margin: 0; padding-bottom: 1rem }
.timeline li > div { display: grid; min-width: 0; overflow-wrap: anywhere }
.timeline p { margin: 0 }
.remark:not(:empty) { margin-top: 0.2rem; font-size: 0.92rem }
.timeline :is(a, button) { justify-self: start; font-size: 0.88rem }

.timeline li:not(:last-child)::before {
  content: "";
  position: absolute;
  inset-block: 1.75rem 0.15rem;
  inset-inline-start: 0.8rem;
  border-inline-start: 1px solid var(--border);
}

.dot {
  display: grid;
  flex: none;
  place-items: center;
  width: 1.6rem;
  height: 1.6rem;
  border-radius: 50%;
  background: color-mix(in srgb, var(--tone) 14%, transparent);
  color: var(--tone);
  font-size: 0.8rem;
}
