.tasting h2 { font-size: 1.5rem; font-style: italic }
.tasting p { margin: 0.2rem 0 0.5rem }
.facts { color: #6f5433; font-size: 0.9rem }

/* What's left of the bar is the chalk. */
.bands { display: flex; height: 2.6rem; margin-block: 0.7rem 0.5rem; border-radius: 3px; background: #fffcf2 }
.bands span { display: flex; flex-direction: column; box-shadow: inset -1px 0 rgb(0 0 0 / 0.12) }
.bands i { flex: 1 }
.bands .washed { background: #a83d1a }
.bands .is-current { z-index: 1; margin-block: -0.25rem; outline: 2px solid #fff; box-shadow: inset 0 0 0 1px #2b1a0c }

.strip { display: flex; height: 0.7rem }
.strip-key { display: flex; flex-wrap: wrap; gap: 0 0.9rem; margin: 0.3rem 0 0.5rem; padding: 0; color: var(--muted-foreground); font-size: 0.8rem }
.strip-key li { display: flex; align-items: center; gap: 0.35em; margin: 0 }
.strip-key i { width: 1.3em; height: 0.7rem }

/* They differ in lightness and stripes too, for those who can't tell their hues apart. */
.in-open_shelf { background: #6b4a2b }
.in-drying_room { background: #f3d98b }
.in-damp_box { background: linear-gradient(#3fa7a3 35%, #17504f 35% 65%, #3fa7a3 65%) }

.reading { min-height: 2.5rem; margin: 0 }

.diary { flex-grow: 1 }
.diary ol { margin: 0.4rem 0 0; padding: 0; list-style: none }
.diary li { display: grid; grid-template-columns: 3.6rem 1fr; margin: 0.2rem 0 }
.diary b { color: var(--muted-foreground); font-weight: normal }
