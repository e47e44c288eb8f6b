.next-session { display: grid; min-width: 11rem; max-width: 17rem }
.next-session small:not(.warning) { color: var(--muted-foreground) }
