.closeup { display: grid; grid-template-columns: 7.5rem 1fr; align-items: center; gap: 0.9rem; margin-block: 0.5rem }

.eyepiece { position: relative; aspect-ratio: 1; border: 4px solid #a98443; border-radius: 50%; overflow: hidden }
.eyepiece canvas { display: block; width: 100% }
.eyepiece::after { content: ""; position: absolute; inset: 0; border-radius: 50%; box-shadow: inset 0 0 1rem #2b1a0c }

.gauge { display: grid; grid-template-columns: 1fr auto; margin-block: 0.4rem }
.gauge b { font-weight: normal; font-variant-numeric: tabular-nums }
.track { grid-column: span 2; border-radius: 3px; background: #0f0a07; overflow: hidden }
.track div { height: 6px; transition: width 0.15s }

.forecast { margin: 0 0 0.4rem; color: #9fcdec; font-size: 0.8rem; font-variant-numeric: tabular-nums; line-height: 1.05rem }

.residents { margin: 0; padding: 0; list-style: none }
.residents li { display: grid; grid-template-columns: 1fr 3rem 6.2rem; margin: 0; line-height: 1.3rem }
.amount, .outlook { text-align: end; font-variant-numeric: tabular-nums }
.outlook, .is-absent .amount { color: var(--muted-foreground) }
.is-suited { color: #a9d977 }

@media (height < 48rem) and (width >= 62rem) {
  .closeup { grid-template-columns: 6rem 1fr; margin-block: 0.2rem }
  .gauge { margin-block: 0.2rem }
  .forecast { margin-bottom: 0.2rem }
  .residents li { line-height: 1.15rem }
}
