.notice { display: flex; flex-basis: 100%; align-items: center; gap: 0.5rem; padding: 0.2rem 0.2rem 0.2rem 0.8rem }
.notice p { flex: 1; margin: 0 }
