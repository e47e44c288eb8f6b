.strip { display: flex; gap: 2px }
.strip > span { display: grid; flex: none; place-items: center; width: 1.05rem; height: 1.4rem; border-radius: 4px; font-size: 0.7rem; font-weight: 600; background: var(--muted) }
.strip > .shut { background: repeating-linear-gradient(135deg, var(--border) 0 1px, transparent 1px 4px) }
.strip > .offered { background: var(--offered) }
.strip > .booked { background: var(--primary) }
.strip > .attended { color: var(--background); background: var(--attended) }
.strip > .today { box-shadow: 0 0 0 1.5px var(--foreground) }
.heading > span { grid-template: repeat(3, 0.85rem) / 100%; height: auto; font-size: 0.62rem; font-weight: 400; background: none }
.month-name { justify-self: start; font-weight: 700; color: var(--foreground) }
.ends-month .month-name { justify-self: end }
.heading > .today { font-weight: 700; color: var(--foreground); box-shadow: none }
.key .strip:not(:first-child) { margin-inline-start: 1rem }
