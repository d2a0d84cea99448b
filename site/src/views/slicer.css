.slicer { min-height: 6rem; padding: 0.6rem 0.8rem; border-radius: var(--radius); background: var(--panel); font-size: 0.82rem }

.knife { display: flex; align-items: center; gap: 0.7rem; white-space: nowrap }
.knife input { flex: 1; min-width: 0 }

.key { display: flex; flex-wrap: wrap; justify-content: center; gap: 0.1rem 0.9rem; margin: 0.3rem 0 0; padding: 0; color: var(--muted-foreground) }
.key li { display: flex; align-items: center; gap: 0.35em; margin: 0 }
.key i { width: 1.3em; height: 0.9em; border-radius: 2px; background-color: #d9b05a }
.key .chalk { background-color: #fffcf2 }
