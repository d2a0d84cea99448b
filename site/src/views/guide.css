.guide { width: min(56rem, 100vw - 1.5rem); max-width: none }
header { display: flex; align-items: center; justify-content: space-between }
h2 { margin: 0; font-size: 1.6rem; font-weight: normal }
h3 { margin: 0; font-size: 1.1rem; font-weight: normal }

.species {
  display: grid;
  grid-template-columns: repeat(auto-fit, minmax(min(20rem, 100%), 1fr));
  gap: 1rem 1.5rem;
  margin-block: 1.2rem;
  padding: 0;
}

.species li { display: grid; grid-template-columns: 5.5rem 1fr; align-items: center; gap: 0.8rem; margin: 0 }
.species p { margin: 0.1rem 0 }

.places {
  display: grid;
  grid-template-columns: repeat(auto-fit, minmax(min(14rem, 100%), 1fr));
  gap: 1rem 1.5rem;
  margin-block: 0.8rem 1.2rem;
  padding: 0;
  list-style: none;
}

.places li, .places p { margin: 0 }
.places h4 { margin: 0.4rem 0 0.1rem; font: 1.05rem var(--font-heading) }
.scene { position: relative; aspect-ratio: 2; border-radius: var(--radius); overflow: hidden }

.guide :global(dl.shortcuts) { display: block; columns: 13rem; column-gap: 2rem }
