.session { display: flex; flex: 1; gap: 0.25rem; align-items: center; min-width: 0; min-height: 2rem }
.session-name { flex: 1; min-width: 0; margin-inline-start: 0.5rem; font-weight: 600; overflow-wrap: anywhere }
