.journey { gap: 1.5rem 2.5rem }

/* The sessions hang from a line that joins their numbers. */
.steps { display: grid; margin: 0; padding: 0; list-style: none }
.steps > li { position: relative; display: flex; gap: 0.8rem; margin: 0; padding-bottom: 1.25rem }
.steps > li:not(:last-child)::before { content: ""; position: absolute; inset: 1.85rem auto 0.25rem calc(0.8rem - 1px); width: 2px; background: var(--border) }
.session-number.done { color: var(--background); background: var(--attended) }
.next .session-number { color: var(--primary-foreground); background: var(--primary) }
.step { display: grid; gap: 0.3rem; min-width: 0; overflow-wrap: anywhere }
.step h3 { margin: 0; font-size: 1rem; line-height: 1.6rem }
.step small { color: var(--muted-foreground) }
.runs { display: flex; flex-wrap: wrap; gap: 0.3rem; margin: 0; padding: 0; list-style: none }
.runs li { margin: 0; padding: 0.15rem 0.6rem; border: 1.5px dashed var(--offered); border-radius: 8px }
.next .runs li { border-color: transparent; font-weight: 600; background: var(--offered) }

.attended { font-weight: 600; color: var(--background); background: var(--attended) }
.offered { font-weight: 600; background: var(--offered) }
.offered:is(button):hover { background: color-mix(in oklab, var(--primary) 50%, var(--background)) }
.booked, .booked:is(button):hover { color: var(--primary-foreground); background: var(--primary) }
.later { border: 1.5px dashed color-mix(in oklab, var(--primary) 60%, var(--background)) }
.swatch:not(:first-child) { margin-inline-start: 0.8rem }

/* A held day has a dot under its number. */
.held { position: relative }
.held::after { content: ""; position: absolute; inset: auto calc(50% - 3px) 2px; height: 6px; border-radius: 50%; background: currentColor }
.swatch.held { flex: none; background: var(--muted) }
.hold { display: flex; gap: 0.4rem; align-items: center }
