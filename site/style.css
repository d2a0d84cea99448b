@import "stet/look";

@palette { color: #e8a94a; gray: warm }

/* A cellar is dark, whatever the device prefers. */
:root {
  color-scheme: dark;
  --font-heading: "Iowan Old Style", "Palatino Linotype", Palatino, Georgia, "Liberation Serif", serif;
  --panel: #211913;
  --parchment: #f5e8cd;
}

body { background: #140e0a }
h2, h3 { font-family: var(--font-heading) }

.cellar {
  display: grid;
  grid-template: auto minmax(0, 1fr) / minmax(0, 1fr);
  gap: 0.75rem;
  max-width: 110rem;
  height: 100dvh;
  min-height: 40rem;
  margin-inline: auto;
  padding: 0.75rem 1rem 1rem;
}

.cellar > header { display: flex; flex-wrap: wrap; align-items: center; gap: 0.5rem 1rem }
h1 { margin: 0 auto 0 0; color: var(--parchment); font-size: 1.7rem; font-weight: normal }

.calendar, .waits { --gap: 0.4rem }

/* Its size doesn't depend on the day, or it would push the waits out from under a finger. */
.day { width: 6.9rem; white-space: nowrap; color: var(--muted-foreground); font-variant-numeric: tabular-nums }
.day strong { color: var(--parchment); font: 1.3rem var(--font-heading) }

main {
  display: grid;
  grid-template: minmax(0, 1fr) / clamp(8rem, 13vw, 13rem) minmax(0, 1fr) 21rem;
  gap: 0.75rem;
}

.bench { position: relative; display: grid; grid-template: minmax(0, 1fr) / minmax(0, 1fr); gap: 0.6rem; container: bench / inline-size }

aside { display: flex; flex-direction: column; gap: 0.6rem; overflow-y: auto; font-size: 0.85rem }
aside > section { padding: 0.7rem 0.8rem; border-radius: var(--radius); background: var(--panel) }
aside h2 { margin: 0; color: var(--parchment); font-size: 1.1rem; font-weight: normal }

/* Ink on parchment: a slip of paper, and the place, the tool and the cheese that are chosen. */
aside > .note,
.toast,
:is(.mover, .tools) button[aria-pressed="true"],
.berth[aria-pressed="true"] .tag {
  background: var(--parchment);
  color: #35220f;
}

aside > .note { font: 1rem / 1.3 var(--font-heading) }
aside > .note h2 { color: inherit }
aside > .advice { display: grid; flex: none; align-items: center; min-height: 4.1rem }

/* Only the newest toast shows, and at the top, or they'd cover the cheese's buttons. */
.toasts { --toasts-inset: 0 0 auto; margin-inline: auto }
.toast { font: 1rem var(--font-heading) }
.toast button { color: inherit }
.toast ~ .toast { display: none }

/* A kind's name, after a dot of its color. */
.kind { display: inline-flex; align-items: center; gap: 0.3em; color: var(--foreground); white-space: nowrap }
.kind i { width: 0.7em; height: 0.7em; border-radius: 50% }

/* It marks the point that's being looked at. */
.pin {
  position: absolute;
  width: 10px;
  height: 10px;
  border: 2px solid #fff6e0;
  border-radius: 50%;
  box-shadow: 0 0 0 1.5px #2b1a0c, inset 0 0 0 1px #2b1a0c;
  pointer-events: none;
  translate: -50% -50%;
}

/* The marks that care leaves in the paste. */
.salted { background-image: radial-gradient(#fff 30%, #697ad6 40% 60%, transparent 70%); background-size: 5px 5px }
.washed { background-image: linear-gradient(transparent 30%, #a83d1a 30% 70%, transparent 70%) }
.brushed { background-image: radial-gradient(#3d261a 30%, transparent 40%); background-size: 5px 5px }

@media (width < 62rem) {
  .cellar { height: auto; padding: 0.6rem }
  main { grid-template: none / minmax(0, 1fr) }
  .bench { grid-template-rows: none }
  aside { display: grid; grid-template-columns: repeat(auto-fill, minmax(min(20rem, 100%), 1fr)) }
  aside > .note { grid-column: 1 / -1 }
  .calendar { flex-grow: 1 }
  .day { margin-inline-end: auto }
}
