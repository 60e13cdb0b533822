@import "stet/look";

/* The build works out the page's colors from this one. `stet doc PAGE-PARTS.look` has the other settings, and the classes. */
@palette { color: #2b4a8b; gray: cool }

.sign-in { width: 100%; max-width: 24rem; margin-inline: auto }
.signed-out { visibility: hidden }
.sign-in-again { width: 26rem; border: 0; background: none; box-shadow: none }
.sign-in-again[open] { display: grid; gap: 1rem }
.sign-in-again > .row { order: -1 }
.sign-in-again::backdrop { background: var(--background) }
.emblem { width: 2.5rem; height: 2.5rem; color: var(--primary-text) }

.entrance { padding-block-start: 12vh }
.signed-in-as { flex-wrap: nowrap; --gap: 0.6rem }
.signed-in-as a { display: grid; flex: 1; min-width: 0; color: inherit; text-decoration: none; line-height: 1.25 }

.short-form { max-width: 28rem }
.choices { display: grid; gap: 0.6rem }
.choices small { display: block; color: var(--muted-foreground); font-weight: 400 }
