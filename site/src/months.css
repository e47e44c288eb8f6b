.months { position: relative; display: grid; grid-template-columns: repeat(auto-fit, minmax(min(15rem, 100%), 1fr)); gap: 1rem 2rem; align-items: start }
.earlier, .later { position: absolute; top: 0 }
.earlier { inset-inline-start: 0 }
.later { inset-inline-end: 0 }
.month { display: grid; grid-template-columns: repeat(7, minmax(0, 1fr)); gap: 4px; text-align: center }
.month h3 { grid-column: 1 / -1; margin: 0; font-size: 0.95rem; line-height: 2rem }
.weekday { font-size: 0.75rem; color: var(--muted-foreground) }
[aria-current] { border-radius: 8px; outline: 2px solid var(--foreground); outline-offset: 1px }
