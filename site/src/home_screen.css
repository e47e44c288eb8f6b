article { --gap: 1.5rem }
.lede p { font-weight: 600; color: var(--primary-text) }
.lede h2 { font: 600 1.5rem/1.25 var(--font-heading) }
.directions { display: flex; max-width: none; margin: 0; gap: 0.6rem; padding: 0.8rem 1rem; border-radius: var(--radius); white-space: pre-line; overflow-wrap: anywhere; background: var(--muted) }
.directions :global(svg) { flex: none; margin-top: 0.15rem }
