.guide { width: min(56rem, 100vw - 1.5rem); max-width: none }
header { display: flex; align-items: center; justify-content: space-between }
h2 { margin: 0; font-size: 1.6rem; font-weight: normal }
h3 { margin: 0; font-size: 1.1rem; font-weight: normal }

.species {
  display: grid;
  grid-template-columns: repeat(auto-fit, minmax(min(20rem, 100%), 1fr));
  gap: 1rem 1.5rem;
  margin-block: 1.2rem;
  padding: 0;
}

.species li { display: grid; grid-template-columns: 5.5rem 1fr; align-items: center; gap: 0.8rem; margin: 0 }
.species p { margin: 0.1rem 0 }

.guide :global(dl.shortcuts) { display: block; columns: 13rem; column-gap: 2rem }
