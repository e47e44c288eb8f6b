.desk { display: grid; grid-template-columns: minmax(0, 1fr); gap: 1.5rem; margin-top: 1.5rem; align-items: start }
@media (width >= 60rem) {
  .desk { grid-template-columns: minmax(0, 1fr) 20rem }
}

.two-lines { display: grid; gap: 0.1rem; justify-items: start }
.two-lines a { font-weight: 600; color: inherit; text-decoration: none }
.two-lines a:hover { text-decoration: underline }
.two-lines small { color: var(--muted-foreground) }
.when { flex: none; justify-items: end }
.list:empty { display: none }
