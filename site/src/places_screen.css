.places { display: grid; grid-template-columns: minmax(0, 1fr); gap: 1.25rem; align-items: start }
@media (width >= 60rem) {
  .places { grid-template-columns: minmax(0, 1fr) 17rem }
}

/* Below the calendar, the chosen day's people would be out of sight. */
@media screen and (width < 60rem) {
  .takers { position: sticky; bottom: 4.5rem; max-height: 32dvh; overflow: auto; box-shadow: 0 -4px 16px #0002 }
}

.day { flex-direction: column; justify-content: start; height: 3.4rem; padding-top: 0.35rem; line-height: 1.2 }
.counted { padding-inline: 3px; border: 0; font-weight: 600; white-space: normal; background: var(--offered); box-shadow: none }
.counted small { font-size: 0.68rem; font-weight: 400; line-height: 1.1; color: inherit }
.is-empty { font-weight: 400; background: var(--muted) }
.swatch.taken { background: var(--offered) }
.is-full, .swatch.full { color: #332400; background: #f0c24b }
.is-overfull, .swatch.overfull { color: var(--background); background: var(--destructive) }
.counted[aria-pressed=true] { box-shadow: inset 0 0 0 2px var(--primary) }
.key { column-gap: 1.2rem }
.key > span { display: flex; gap: 0.4rem; align-items: center }
.takers a { font-weight: 600; color: inherit; overflow-wrap: anywhere }
.list:empty { display: none }
