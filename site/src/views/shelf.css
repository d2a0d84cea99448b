.shelf {
  display: grid;
  grid-template-rows: repeat(4, minmax(0, 1fr));
  min-height: 0;
  border-inline: 7px solid #3a2616;
  border-radius: 4px;
  background: linear-gradient(90deg, #0d0907, #1c140e 50%, #0d0907);
}

.berth {
  position: relative;
  display: block;
  min-height: 0;
  padding: 0;
  border-radius: 0;
  /* The last two layers are the plank's edge and its top. */
  background:
    radial-gradient(closest-side, rgb(255 190 100 / var(--glow, 0)), transparent),
    linear-gradient(#7d5530, #54361c) bottom / 100% 1.5rem no-repeat,
    linear-gradient(#2e1e10, #94683c) bottom 1.5rem left / 100% 40% no-repeat;
}

.berth:hover { --glow: 0.2 }
.berth[aria-pressed="true"] { --glow: 0.5 }

/* It stands on the plank's edge, and brightens as the rack does. */
.away { position: absolute; inset: 0 0 1.5rem; filter: brightness(calc(0.8 + var(--glow, 0))) }

canvas {
  position: absolute;
  inset: 0;
  width: 100%;
  height: calc(100% - 0.6rem);
  object-fit: contain;
  object-position: bottom;
}

.tag {
  position: absolute;
  bottom: 0.15rem;
  left: 50%;
  translate: -50%;
  padding: 0 0.6rem;
  border-radius: 2px;
  color: #fbeed6;
  font: italic 0.9rem / 1.2rem var(--font-heading);
  white-space: nowrap;
}

.tag:has(small) { padding-bottom: 0.1rem; background: #2b1a0c; line-height: 1rem; text-align: center }
.tag small { display: block; color: inherit; font-size: 0.85em; line-height: 0.8rem }

@media (width < 62rem) {
  .shelf { grid-template: 6.5rem / repeat(4, minmax(0, 1fr)) }
  .tag { padding: 0 0.3rem; font-size: 0.8rem }
  .berth:has(small) canvas { height: calc(100% - 1.2rem) }
}
