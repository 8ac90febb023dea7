@import "stet/look";

@palette { color: #3b3f9e; gray: warm }

/* Some readers have a little sight, so the text is large and the focus is hard to miss. */
:root {
  --font-size: 1.0625rem;
  --font-heading: "Iowan Old Style", "Palatino Linotype", Palatino, Georgia, serif;
}
:focus-visible:not([tabindex="-1"]) { outline: 3px solid var(--primary-text); outline-offset: 2px }
[tabindex="-1"]:focus { outline: none }

.brand svg { stroke-width: 3 }
.shell nav a { font-size: .95rem }
main > section { border-top: 1px solid var(--border) }
.skip { position: fixed; inset: .5rem auto auto .5rem; z-index: 100 }
.skip:not(:focus) { translate: 0 -5rem }

/* Signing in */
.sign-in { width: 100%; max-width: 28rem; margin-inline: auto }
.signed-out { visibility: hidden }
.sign-in-again { width: 30rem; border: 0; background: none; box-shadow: none }
.sign-in-again[open] { display: grid; gap: 1rem }
.sign-in-again > .row { order: -1 }
.sign-in-again::backdrop { background: var(--background) }
fieldset[name=code] { display: contents }

/* Forms */
.form-card { max-width: 48rem }
.fields { display: grid; gap: 1rem; grid-template-columns: repeat(auto-fit, minmax(11rem, 1fr)) }
.place-form, .place-form label { display: flex; flex-flow: row wrap; align-items: center; gap: .5rem .75rem }
.place-form input { width: 5rem }
.place-form > [type=button] { margin-inline-end: auto }
.place-form :is(.field-error, .form-error) { order: 1; flex-basis: 100% }

.move-dialog { width: 34rem }
.move-dialog p { margin: 0 }

/* Titles, lists, notes and dates all wrap, so that no sentence is cut off */
main { overflow-wrap: anywhere }
.list > li { flex-wrap: wrap }
.list > li > div { flex: 1 1 14rem }
.list small { white-space: normal }
.note { white-space: pre-line }
.quoted { margin-top: .35rem; padding-inline-start: .75rem; border-inline-start: 3px solid var(--border) }
.passage a { margin-inline-end: .5rem }
.need { white-space: normal; overflow-wrap: normal; flex-shrink: 1 }

/* The forecast */
.forecast {
  --accent-color: var(--primary);
  display: grid;
  gap: .75rem;
  padding: clamp(1rem, 4vw, 2rem);
  border-radius: var(--radius);
  border-inline-start: .5rem solid var(--accent-color);
  background: color-mix(in srgb, var(--accent-color) 10%, var(--card));
}
.forecast h1 { font-size: clamp(1.6rem, 4vw, 2.4rem); line-height: 1.15 }
.forecast hgroup p { margin-top: .6rem; font-size: 1.2rem; color: inherit }
.tone-danger { --accent-color: #c8372d }
.tone-warning { --accent-color: #d99a1e }
.tone-success { --accent-color: #1f9160 }
.piece h3 { font-size: 1.35rem }
.reminders .stack { --gap: .35rem }

/* A volunteer's work */
.cards { display: grid; gap: 1rem; grid-template-columns: repeat(auto-fill, minmax(min(100%, 28rem), 1fr)) }
.cards:empty { display: none }
.held > :last-child { margin-top: auto }
.dated-need { display: inline-flex; flex-wrap: wrap; align-items: baseline; gap: 0 .5rem }
tbody td { padding-block: .6rem }
tbody td a { white-space: normal }

/* On a phone, where each row is a card, the due date gets a line to itself. */
tbody td.due-cell { flex-basis: 100% }
