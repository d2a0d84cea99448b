.stage {
  position: relative;
  grid-area: 1 / 1;
  min-height: 0;
  container-type: size;
  overflow: clip;
  border-radius: var(--radius);
}

.easel :global(canvas) { position: absolute; inset: 0; width: 100%; height: 100% }

hgroup { position: absolute; top: 0.9rem; left: 1.1rem; right: 1.1rem; text-shadow: 0 1px 6px #000, 0 0 3px #000 }
h2 { font-size: 1.6rem; font-style: italic; font-weight: normal }
hgroup p { max-width: 27cqw; margin: 0; color: #d8c6ab; font-size: 0.85rem; line-height: 1.25 }

/* The board, the cheese and whatever is drawn over it share this square. */
.easel {
  position: absolute;
  top: 50%;
  left: 50%;
  width: min(108cqw, 98cqh);
  aspect-ratio: 1;
  translate: -50% -50%;
  cursor: grab;
  /* It can fill a small screen, so a swipe up or down has to scroll. Only a stroke stops that. */
  touch-action: pan-y;
  user-select: none;
}

/* The easel can be larger than the stage, so the stage shows its focus. */
.easel:focus-visible { outline: none }
.stage:has(.easel:focus-visible) { outline: 2px solid var(--ring) }

.easel.is-close { top: 61%; width: min(130cqw, 118cqh) }
.easel.is-armed { cursor: crosshair }

/* The buttons share one row, so they can't overlap. If it's too short, Cut goes above the rest. */
.ledge {
  position: absolute;
  inset: auto 0.6rem 0.6rem;
  display: flex;
  flex-wrap: wrap-reverse;
  gap: 0.3rem;
  pointer-events: none;
}

.ledge > * { pointer-events: auto }
.controls { display: flex; gap: 0.3rem }
.cut { margin-inline-start: auto }

@container bench (width < 23rem) {
  .ledge button:not(.icon) { gap: 0.2rem; padding-inline: 0.35rem }
}

@media (width < 62rem) {
  .stage { height: min(118vw, 34rem) }
  .easel { top: 55% }
  hgroup p { max-width: none }
}

@media (prefers-reduced-motion: no-preference) {
  .easel { transition: top 0.6s, width 0.6s }
}
