@import "stet/look";

@palette { color: #e8a94a; gray: warm }

/* A cellar is dark, whatever the device prefers. */
:root {
  color-scheme: dark;
  --font-heading: "Iowan Old Style", "Palatino Linotype", Palatino, Georgia, "Liberation Serif", serif;
  --panel: #211913;
  --parchment: #f5e8cd;
}

body { background: #140e0a }

.cellar {
  display: grid;
  grid-template: auto minmax(0, 1fr) / minmax(0, 1fr);
  gap: 0.75rem;
  max-width: 110rem;
  height: 100dvh;
  min-height: 40rem;
  margin-inline: auto;
  padding: 0.75rem 1rem 1rem;
}

.cellar > header { display: flex; flex-wrap: wrap; align-items: center; gap: 0.5rem 1rem }
h1 { margin: 0 auto 0 0; color: var(--parchment); font-size: 1.7rem; font-weight: normal }

.calendar { --gap: 0.4rem }
.day { margin-inline-end: 0.5rem; color: var(--muted-foreground); font-variant-numeric: tabular-nums }
.day strong { color: var(--parchment); font: 1.3rem var(--font-heading) }

main {
  display: grid;
  grid-template: minmax(0, 1fr) / clamp(8rem, 13vw, 13rem) minmax(0, 1fr) 21rem;
  gap: 0.75rem;
}

.bench { display: grid; grid-template: minmax(0, 1fr) / minmax(0, 1fr); gap: 0.6rem }

aside { display: flex; flex-direction: column; gap: 0.6rem; overflow-y: auto; font-size: 0.85rem }
aside > section { padding: 0.7rem 0.8rem; border-radius: var(--radius); background: var(--panel) }
aside h2 { margin: 0; color: var(--parchment); font-size: 1.1rem; font-weight: normal }

/* A kind's name, after a dot of its color. */
.kind { display: inline-flex; align-items: center; gap: 0.3em; color: var(--foreground); white-space: nowrap }
.kind i { width: 0.7em; height: 0.7em; border-radius: 50% }

@media (width < 62rem) {
  .cellar { height: auto; padding: 0.6rem }
  main { grid-template: none / minmax(0, 1fr) }
  .bench { grid-template-rows: none }
  .calendar { flex-grow: 1 }
  .day { margin-inline-end: auto }
}
