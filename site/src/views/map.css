.map { display: flex; flex: 1; flex-direction: column; gap: 0.5rem }

.segmented { display: flex }
.segmented button { flex: 1 }

/* The net takes whatever height the column has left. */
.room { display: grid; flex: 1; place-items: center; min-height: 7.5rem; container-type: size }
.net { position: relative; width: min(100cqw, 133cqh); aspect-ratio: 4 / 3; cursor: crosshair }
.net canvas { position: absolute; width: 100%; height: 100% }
.net span { position: absolute; left: 52%; translate: 0 -50%; color: var(--muted-foreground); font-size: 0.78rem; white-space: nowrap }
.top { top: 17% }
.underside { top: 83% }

.legend { display: flex; flex-wrap: wrap; place-content: center; min-height: 2.4rem; gap: 0 0.7rem; margin: 0; color: var(--muted-foreground); font-size: 0.8rem }
.scale { align-items: center }
.shades { display: flex; flex: 1; height: 0.6rem }
.shades i { flex: 1 }

@media (width < 62rem) {
  .room { min-height: 14rem }
}
