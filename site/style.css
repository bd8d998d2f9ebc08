@import "stet/look";

/* The page is a calm blue, so that amber can mean just one thing: a measure that's left over. */
@palette { color: #2f4b8f; gray: cool }

:root {
  --lingering: light-dark(#f0a020, #e09a2b);
  --lingering-text: light-dark(#9a5200, #f3b95f);
}

.entrance { max-width: 28rem; padding-top: 10vh }
.entrance > hgroup { display: grid; justify-items: center; gap: .25rem; text-align: center }
.entrance > hgroup svg { width: 3rem; height: 3rem; color: var(--primary-text) }
.entrance .entrance-name { font-size: 1.6rem; font-weight: 700; color: var(--foreground) }

.entrance h1, .refusal h1 { font-size: 1.25rem }
.refusal { margin-top: 10vh }
.sign-in { width: 100%; max-width: 24rem; margin-inline: auto }
.signed-out { visibility: hidden }
.sign-in-again { width: 26rem; border: 0; background: none; box-shadow: none }
.sign-in-again[open] { display: grid; gap: 1rem }
.sign-in-again > .row { order: -1 }
.sign-in-again::backdrop { background: var(--background) }

.columns.pair { --column-width: 12rem; --gap: 1rem }

/* A record's page has its substance on the left, and its history beside that. */
.record { --column-width: 20rem; --gap: 2.5rem; align-items: start }
.record > .wide.stack { gap: 2rem }
.record section.stack { gap: .6rem; padding-top: 0; border-top: 0 }
.record section > :is(h2, .row) { min-height: 1.75rem; align-content: center }
.record section > * { margin-block: 0 }
.record h2 { font-size: 1rem }
.record-heading { flex: 1 1 12rem }
.record .list small { white-space: normal }
.record-heading .row { --gap: .6rem; margin-top: .5rem }
.prose { white-space: pre-wrap; overflow-wrap: anywhere }
h1, dialog h2, dialog p, dialog li, td.wrap { overflow-wrap: anywhere }

.long-form { max-width: 40rem }
.picker { display: grid; gap: .375rem; margin: 0; padding: 0; border: 0 }

.undo-steps { padding: .75rem 1rem; border-radius: var(--radius); background: var(--muted) }
.people > li { align-items: center; overflow-wrap: anywhere }
.step-buttons { --gap: .25rem; flex-wrap: nowrap }
dialog form > p { margin-block: 0 }
.freed p, .freed ul { margin-block: .25rem }
small.under { display: block; color: var(--muted-foreground); font-weight: normal }
