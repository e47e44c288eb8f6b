.study-cards { display: grid; grid-template-columns: repeat(auto-fill, minmax(min(20rem, 100%), 1fr)); gap: 1rem; padding: 0; list-style: none }
.study-card { position: relative; display: grid; gap: 0.5rem; align-content: start }
.study-card:hover { border-color: var(--primary) }
.study-card h2 a { color: inherit; text-decoration: none }
.study-card h2 a::after { content: ""; position: absolute; inset: 0 }
.study-card h2 { font: 600 1.2rem var(--font-heading); overflow-wrap: anywhere }
.tallies { display: flex; flex-wrap: wrap; gap: 0.3rem }

.progress { display: flex; gap: 2px; height: 0.5rem; margin-block: 0.4rem; overflow: hidden; border-radius: 4px; background: var(--muted) }
.progress span { background: var(--border) }
.progress .share-on_track { background: var(--primary) }
.progress .share-not_started { background: var(--offered) }
.progress .share-waiting { background: light-dark(#ecd08a, #8a7130) }
.progress .share-cannot_finish { background: var(--destructive) }
.progress .share-finished { background: var(--attended) }
.progress .share-finished_outside { background: light-dark(#d9a521, #e0b54a) }
