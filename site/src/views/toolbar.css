.toolbar {
  display: grid;
  grid-template-columns: auto minmax(0, 1fr);
  gap: 0.2rem 0.9rem;
  padding: 0.6rem;
  border-radius: var(--radius);
  background: var(--panel);
}

.tools { display: flex; grid-row: span 2; gap: 0.3rem }

.tools button {
  flex: 1;
  flex-direction: column;
  gap: 0.25rem;
  min-width: 3.9rem;
  height: auto;
  padding: 0.5rem 0;
}

/* Each line has room for two rows of text, so that the cheese doesn't move as they change. */
.line { display: flex; align-items: center; gap: 0.5rem; min-height: 2.3rem }
.line p { flex: 1; margin: 0; font-size: 0.82rem; line-height: 1.1rem }
.line button { flex: none }

.passengers { display: flex; flex-wrap: wrap; gap: 0 0.55rem; color: var(--muted-foreground) }

@container bench (width < 44rem) {
  .toolbar { grid-template-columns: minmax(0, 1fr) }
  .tools button { flex-direction: row; padding: 0.55rem 0 }
}
