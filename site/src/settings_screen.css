textarea { min-height: 7rem }
.calendar-dates { display: grid; grid-template-columns: repeat(auto-fit, minmax(9rem, 1fr)); gap: 1rem; align-items: start }
.weekdays { display: flex; flex-flow: row wrap; gap: 0.5rem 1.1rem }

/* The day's checkbox is invisible, and covers it. */
.closable { position: relative; background: var(--muted) }
.closable input { position: absolute; inset: 0; width: 100%; height: 100%; margin: 0; opacity: 0 }
.closable:has(:checked) { color: var(--destructive); background: color-mix(in oklab, var(--destructive) 14%, var(--background)); text-decoration: line-through }
.closable:has(:focus-visible) { outline: 2px solid var(--ring) }
