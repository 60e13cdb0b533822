@import "stet/look";

/* The build works out the page's colors from this one. `stet doc PAGE-PARTS.look` has the other settings, and the classes. */
@palette { color: #2b4a8b; gray: cool }

.sign-in { width: 100%; max-width: 24rem; margin-inline: auto }
.signed-out { visibility: hidden }
.sign-in-again { width: 26rem; border: 0; background: none; box-shadow: none }
.sign-in-again[open] { display: grid; gap: 1rem }
.sign-in-again > .row { order: -1 }
.sign-in-again::backdrop { background: var(--background) }
.emblem { width: 2.5rem; height: 2.5rem; color: var(--primary-text) }

.entrance { padding-block-start: 12vh }
.signed-in-as { flex-wrap: nowrap; --gap: 0.6rem }
.signed-in-as a { display: grid; flex: 1; min-width: 0; color: inherit; text-decoration: none; line-height: 1.25 }

.short-form { max-width: 28rem }
.choices { display: grid; gap: 0.6rem }
.choices small { display: block; color: var(--muted-foreground); font-weight: 400 }
.pair { display: grid; gap: 1rem; grid-template-columns: repeat(auto-fit, minmax(12rem, 1fr)) }
.form-dialog { width: 36rem }
.form-dialog > h2 { margin-block-end: 1rem }

/* A record's screen has a main column of panels, and a narrower one beside it. */
.with-aside { display: grid; gap: 1.25rem; align-items: start; grid-template-columns: minmax(0, 1fr) }
@media (min-width: 70rem) { .with-aside { grid-template-columns: minmax(0, 5fr) minmax(0, 3fr) } }
.panels { display: flex; flex-direction: column; gap: 1.25rem }
.panel {
  display: flex;
  flex-direction: column;
  gap: 0.85rem;
  margin: 0;
  padding: 1.15rem 1.25rem;
  border: 1px solid var(--border);
  border-radius: var(--radius);
  background: var(--card);
  overflow-wrap: anywhere;
}
.panel h2 { font-size: 1rem }
.panel .list:empty { display: none }
.facts { display: grid; grid-template-columns: auto minmax(0, 1fr); gap: 0.4rem 1rem; margin: 0; align-items: baseline }
.facts dt { color: var(--muted-foreground); font-weight: 400; white-space: nowrap }
.facts dd { margin: 0 }
.digits { font-family: ui-monospace, monospace; font-size: 0.95em; word-spacing: -0.25em }
