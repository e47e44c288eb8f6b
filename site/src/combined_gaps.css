.heading { align-items: center }
.origin { display: flex; gap: 0.6rem; align-items: center; max-width: 100%; white-space: nowrap }
.origin select { min-width: 0 }
.chart { display: grid; gap: 0.6rem; padding: 0; list-style: none }
.chart li { display: grid; grid-template-columns: 13rem 1fr; gap: 0.2rem 1rem; align-items: center }
.chart p { overflow-wrap: anywhere }
.chart small { display: block; color: var(--muted-foreground) }
.track { position: relative; height: 1.6rem; border-radius: 6px; background: var(--muted) }
.bar { position: absolute; height: 100%; min-width: 4px; border-radius: 6px; background: var(--primary) }
.bar.endless { background: linear-gradient(to right, var(--primary) 30%, transparent) }
.axis { position: relative; grid-column: -2; height: 1.2rem; font-size: 0.8rem; color: var(--muted-foreground) }
.axis span { position: absolute; translate: -50% }

@media (width < 40rem) {
  .chart li { grid-template-columns: 1fr }
  .chart small { display: inline }
}
