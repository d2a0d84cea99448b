/* They lie in the stage's corner if there's room beside her name, and otherwise under it. */
.mover { position: absolute; top: 0.6rem; right: 0.6rem; display: flex; gap: 0.3rem }

@container bench (width < 44rem) {
  .mover { position: static }
  .mover button { flex: 1; min-height: 2.25rem; padding-inline: 0 }
}
