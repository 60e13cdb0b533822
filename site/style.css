@import "stet/look";

/* The build works out the page's colors from this one. `stet doc PAGE-PARTS.look` has the other settings, and the classes. */
@palette { color: #2b4a8b; gray: cool }

:root { --safe: light-dark(#15703f, #6fd39a); --unsafe: light-dark(#b42318, #ff958a) }

.sign-in { width: 100%; max-width: 24rem; margin-inline: auto }
.signed-out { visibility: hidden }
.sign-in-again { width: 26rem; border: 0; background: none; box-shadow: none }
.sign-in-again[open] { display: grid; gap: 1rem }
.sign-in-again > .row { order: -1 }
.sign-in-again::backdrop { background: var(--background) }
.emblem { width: 2.5rem; height: 2.5rem; color: var(--primary-text) }

.entrance { padding-block-start: 12vh }
.signed-in-as { flex-wrap: nowrap; --gap: 0.6rem }
.signed-in-as a { display: grid; flex: 1; min-width: 0; color: inherit; text-decoration: none; line-height: 1.25 }

.long-form { max-width: 44rem }
.long-form [role=combobox] { width: 100% }
.short-form { max-width: 28rem }
.choices { display: grid; gap: 0.6rem }
.choices small { display: block; color: var(--muted-foreground); font-weight: 400 }
.pair { display: grid; gap: 1rem; grid-template-columns: repeat(auto-fit, minmax(12rem, 1fr)) }
.form-dialog { width: 36rem }
.form-dialog > h2 { margin-block-end: 1rem }

/* A record's screen has a main column of panels, and a narrower one beside it. */
.with-aside { display: grid; gap: 1.25rem; align-items: start; grid-template-columns: minmax(0, 1fr) }
@media (min-width: 70rem) { .with-aside { grid-template-columns: minmax(0, 5fr) minmax(0, 3fr) } }
main > :is(.panels, .with-aside) { margin-block-start: 1.5rem }
main > .alert { max-width: none }
.panels { display: flex; flex-direction: column; gap: 1.25rem }
.panel {
  display: flex;
  flex-direction: column;
  gap: 0.85rem;
  margin: 0;
  padding: 1.15rem 1.25rem;
  border: 1px solid var(--border);
  border-radius: var(--radius);
  background: var(--card);
  overflow-wrap: anywhere;
}
.panel > *, .panel h2, .timeline p { margin-block: 0 }
.panel h2 { font-size: 1rem }
.panel ul:empty { display: none }
.facts { display: grid; grid-template-columns: auto minmax(0, 1fr); gap: 0.4rem 1rem; margin: 0; align-items: baseline }
.facts dt { color: var(--muted-foreground); font-weight: 400; white-space: nowrap }
.facts dd { margin: 0 }
.digits { font-family: ui-monospace, monospace; font-size: 0.95em; word-spacing: -0.25em }

/* Contacts, and where their trust comes from. */
.contacts, .chain, .warnings { margin: 0; padding: 0; list-style: none }
.contact { display: grid; gap: 0.45rem; padding-block: 0.9rem; border-block-start: 1px solid var(--border) }
.contact:last-child { padding-block-end: 0 }
.phone { display: inline-flex; gap: 0.45rem; align-items: center; font-variant-numeric: tabular-nums }
a.phone { font-size: 1.1rem; font-weight: 600; text-decoration: none }
.chain { display: flex; flex-wrap: wrap; gap: 0.3rem }
.chain li { display: flex; gap: 0.3rem; align-items: center; margin: 0 }
.chain li + li::before { content: "→" / ""; color: var(--muted-foreground) }
.link-chip {
  --tint: var(--muted-foreground);
  display: inline-flex;
  gap: 0.3rem;
  align-items: center;
  padding: 0.1rem 0.55rem;
  border: 1px solid color-mix(in srgb, var(--tint) 40%, transparent);
  border-radius: 1rem;
  color: var(--tint);
  font-size: 0.8rem;
}
.link-chip.anchor { --tint: var(--safe) }
.link-chip.broken { --tint: var(--unsafe); border-style: dashed }
.warnings { display: grid; gap: 0.4rem }
.warnings li { display: flex; gap: 0.5rem; margin: 0 }
.warnings svg { flex: none; margin-block-start: 0.2em }
.warnings .serious { color: var(--unsafe); font-weight: 500 }
.contact .warnings { font-size: 0.85rem }
.trust-tree { max-height: 32rem }
.tree-node { display: inline-flex; gap: 0.5rem; align-items: center; white-space: nowrap }
.tree-node b { font-weight: 500 }
.tree-node .status { font-size: 0.8rem }

/* A request. */
h1 .badge { letter-spacing: 0; font-size: 0.85rem }
.three-steps { display: grid; gap: 0.75rem; grid-template-columns: repeat(3, minmax(0, 1fr)); padding: 0; list-style: none }
.three-steps li { display: grid; align-content: start; margin: 0; padding-block-start: 0.6rem; border-block-start: 4px solid var(--border); color: var(--muted-foreground) }
.three-steps .done { border-color: var(--safe) }
.three-steps .done strong { color: var(--foreground) }
.three-steps .done strong::before { content: "✓ " / ""; color: var(--safe) }
.three-steps [aria-current] { border-color: var(--primary-text); color: var(--primary-text) }
.new-account { border-color: var(--primary-text) }
.panel blockquote { margin: 0; border-inline-start: 3px solid var(--border); white-space: pre-line }
.script { margin: 0; padding: 0.8rem 1rem 0.8rem 2rem; border-radius: var(--radius); background: var(--muted); list-style: decimal }

/* The history. */
.timeline { margin-block-end: 0; padding: 0; list-style: none; font-size: 0.9rem; overflow-wrap: anywhere }
.timeline li { position: relative; display: flex; gap: 0.75rem; margin: 0; padding-block-end: 0.9rem }
.timeline li:not(:last-child)::before {
  content: "";
  position: absolute;
  inset-block: 1.75rem 0;
  inset-inline-start: 0.85rem;
  border-inline-start: 1px solid var(--border);
}
.timeline li > div { display: grid; gap: 0.1rem; padding-block-start: 0.15rem }
.timeline q { font-style: italic; white-space: pre-line }
.marker {
  display: grid;
  flex: none;
  place-items: center;
  width: 1.75rem;
  height: 1.75rem;
  border-radius: 50%;
  background: color-mix(in srgb, currentColor 12%, transparent);
  color: var(--muted-foreground);
}
.release-marker, .approval-marker { color: var(--safe) }
.fraud-marker, .hold-marker { color: var(--unsafe) }

/* A row of the queue, all of which is its link. */
.waiting { position: relative; flex-wrap: wrap }
.waiting > div { flex: 1 1 18rem }
.waiting small { white-space: normal }
.waiting a { font-weight: 600 }
.waiting a:not(:hover) { text-decoration: none }
.waiting a::after { content: ""; position: absolute; inset: 0 }

/* A payment run. */
.totals { grid-template-columns: repeat(auto-fit, minmax(8rem, 1fr)) }
.why, .reason { white-space: pre-line; overflow-wrap: anywhere }
