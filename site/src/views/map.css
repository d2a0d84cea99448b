.segmented { display: flex }
.segmented button { flex: 1 }

.net { position: relative; max-width: 17rem; aspect-ratio: 4 / 3; margin: 0.6rem auto; cursor: crosshair }
.net canvas { display: block; width: 100%; height: 100% }
.net span { position: absolute; left: 52%; translate: 0 -50%; color: var(--muted-foreground); font-size: 0.78rem }
.top { top: 17% }
.underside { top: 83% }

.pin {
  position: absolute;
  width: 10px;
  height: 10px;
  border: 2px solid #fff6e0;
  border-radius: 50%;
  box-shadow: 0 0 0 1.5px #2b1a0c, inset 0 0 0 1px #2b1a0c;
  translate: -50% -50%;
}

.legend { display: flex; flex-wrap: wrap; justify-content: center; gap: 0 0.7rem; margin: 0; color: var(--muted-foreground); font-size: 0.8rem }
.scale { align-items: center }
.shades { display: flex; flex: 1; height: 0.6rem }
.shades i { flex: 1 }
