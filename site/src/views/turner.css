/* It lies on the stage if there's room beside the buttons that turn her, and otherwise under it. */
.turner {
  position: relative;
  display: flex;
  grid-area: 1 / 1;
  place-self: end center;
  align-items: center;
  gap: 0.5rem;
  min-height: 2rem;
  margin: 0 0 0.6rem;
  padding-inline: 0.7rem;
  border-radius: var(--radius);
  background: var(--panel);
  cursor: pointer;
  user-select: none;
}

.turner input { margin: 0 }

@container bench (width < 44rem) {
  .turner { grid-area: auto; place-self: stretch; min-height: 2.25rem; margin: 0 }
}
