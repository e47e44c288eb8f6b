@import "stet/look";

/* The build works out the page's colors from this one. */
@palette { color: #4553b8 }

:root {
  --radius: 10px;
  --font-heading: "Iowan Old Style", "Palatino Linotype", Charter, Georgia, serif;

  /* The colors that mean the same on every calendar. */
  --attended: light-dark(#2f6f5b, #7fcbb0);
  --offered: light-dark(#bdc5ea, #39437f);
}

/* Signing in */
.lobby { display: grid; gap: 1.5rem; align-content: center; width: min(25rem, 100% - 2rem); min-height: 90dvh; margin-inline: auto }
.lobby > header { display: grid; gap: 0.5rem; text-align: center }
.lobby h1 { font-size: 1.3rem }
.lobby-name { display: flex; gap: 0.6rem; align-items: center; justify-content: center; font: 600 1.8rem var(--font-heading); color: var(--primary-text) }
.sign-in { width: 100% }
.signed-out { visibility: hidden }
.sign-in-again { width: 26rem; border: 0; background: none; box-shadow: none }
.sign-in-again[open] { display: grid; gap: 1rem }
.sign-in-again > .row { order: -1 }
.sign-in-again::backdrop { background: var(--background) }
fieldset[name=code] { display: contents }

/* The frame, and forms */
.account-link { display: flex; gap: 0.5rem; align-items: center; color: inherit; text-decoration: none }
.account-link .wide-only { max-width: 14rem; overflow: hidden; text-overflow: ellipsis }
.short-form { max-width: 28rem }
.field-pair { display: grid; grid-template-columns: 1fr 1fr; gap: 1rem; align-items: start }
.tab-panel { --gap: 1.25rem; padding: 0 }

/* A study's tabs close up to fit a phone, and scroll sideways if they still don't. */
@media (width < 28rem) {
  [role=tablist] { justify-content: space-between; column-gap: 0.5rem }
  [role=tab] { font-size: clamp(0.75rem, 3.4vw, 0.875rem) }
}

/* A narrow column and then a wide one, which stack on a phone. */
.sidebar-columns { display: grid; gap: 1.25rem; align-items: start }
@media (width >= 56rem) {
  .sidebar-columns { grid-template-columns: minmax(0, 2fr) minmax(0, 3fr) }
}

/* A session's place in its study, which marks it in lists and on calendars. */
.session-number { display: inline-grid; flex: none; place-items: center; width: 1.6rem; height: 1.6rem; border-radius: 50%; font-size: 0.8rem; font-weight: 600; color: var(--primary-text); background: color-mix(in oklab, var(--primary) 14%, var(--background)) }

/* A day on a calendar. */
.day { display: flex; gap: 0; align-items: center; justify-content: center; width: 100%; height: 2.4rem; padding: 0; border-radius: 8px; font-variant-numeric: tabular-nums }
.day.closed { color: var(--muted-foreground); opacity: 0.55 }

/* The key under a calendar, with a swatch for each of its colors. */
.key { display: flex; flex-wrap: wrap; gap: 0.4rem; align-items: center; font-size: 0.85rem; color: var(--muted-foreground) }
.swatch { width: 1rem; height: 1rem; border-radius: 4px }

/* The figures at the top of a screen. */
.stats { grid-template-columns: repeat(auto-fit, minmax(9rem, 1fr)); gap: 0.75rem; margin-bottom: 0.5rem }
.stats > div { padding: 0.8rem 1rem; border: 0; border-radius: var(--radius); background: color-mix(in oklab, var(--primary) 7%, var(--background)) }

/* What people have typed wraps, even if it has no spaces. Stet's look would cut a list's small text to one line. */
hgroup, dialog, .alert, .toast, .list > li > div { overflow-wrap: anywhere }
.list small { white-space: normal }
.list > li > div:first-child { min-width: 40% }
main > header > .row { flex-shrink: 1; min-width: 0 }
button.wraps { flex-shrink: 1; height: auto; padding-block: 0.4rem; white-space: normal; overflow-wrap: anywhere }

/* On a phone, a line of a history takes the whole width, and its time goes below it. */
@media (width < 40rem) {
  .history > li { flex-direction: column; gap: 0.25rem; align-items: stretch }
}

.card.stack:has(> .list) { --gap: 0.5rem }
hgroup .badge { margin-inline-end: 0.3rem }
p.alert { max-width: none }
