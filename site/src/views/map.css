.segmented { display: flex }
.segmented button { flex: 1 }

.net { position: relative; max-width: 17rem; aspect-ratio: 4 / 3; margin: 0.6rem auto; cursor: crosshair }
.net canvas { display: block; width: 100%; height: 100% }
.net span { position: absolute; left: 52%; translate: 0 -50%; color: var(--muted-foreground); font-size: 0.78rem }
.top { top: 17% }
.underside { top: 83% }

.legend { display: flex; flex-wrap: wrap; justify-content: center; gap: 0 0.7rem; margin: 0; color: var(--muted-foreground); font-size: 0.8rem }
.scale { align-items: center }
.shades { display: flex; flex: 1; height: 0.6rem }
.shades i { flex: 1 }
