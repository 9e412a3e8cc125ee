@import "stet/look";

@palette { color: #b4501e; gray: warm }

:root {
  --radius: 0.6rem;
  --font-size: 0.9375rem;
  --font-heading: "Iowan Old Style", Charter, "Bitstream Charter", Georgia, serif;
}

/* The frame */
.brand { font-family: var(--font-heading); font-size: 1.15rem }
.me { display: flex; align-items: center; gap: 0.5rem; color: inherit; text-decoration: none }
main, dialog { overflow-wrap: anywhere }
h1 { font-size: clamp(1.6rem, 6vw, 2.1rem) }
.order h3, .controls h2, .cue h2, .session-card h2 { font-family: var(--font-heading) }
:is(.session-heading, .what, .on-camera, .cue > div) > * { margin-block: 0 }
.short-form { max-width: 38rem }
.timing { --column-width: 8rem }

/* Signing in */
.welcome { display: flex; flex-wrap: wrap; place-content: center; align-items: center; gap: 2rem 5rem; min-height: 100dvh; padding: 2rem 1rem }
.welcome > .stack { flex: 0 1 26rem }
.welcome > .stack h1 { font-size: clamp(2.25rem, 9vw, 3.25rem); line-height: 1.1 }
.welcome .lead { font-size: 1.15rem; color: var(--muted-foreground) }
.welcome .sign-in { margin: 0 }
.parade { display: flex; gap: 0.5rem }
.parade span { display: grid; place-items: center; width: 3.5rem; height: 3.5rem; border-radius: 1rem; background: var(--handler); color: #1c1917 }
.parade svg { width: 2rem; height: 2rem }
.sign-in { width: 100%; max-width: 24rem; margin-inline: auto }
.signed-out { visibility: hidden }
.sign-in-again { width: 26rem; border: 0; background: none; box-shadow: none }
.sign-in-again[open] { display: grid; gap: 1rem }
.sign-in-again > .row { order: -1 }
.sign-in-again::backdrop { background: var(--background) }
fieldset[name=code] { display: contents }

/* Each handler in a session has a color. */
.handler-0 { --hue: 195 }
.handler-1 { --hue: 65 }
.handler-2 { --hue: 305 }
.handler-3 { --hue: 140 }
.handler-4 { --hue: 10 }
.handler-5 { --hue: 255 }
.handler-6 { --hue: 100 }
.handler-7 { --hue: 340 }
[class*="handler-"] {
  --handler: oklch(0.7 0.13 var(--hue));
  --handler-text: light-dark(oklch(0.43 0.1 var(--hue)), oklch(0.85 0.1 var(--hue)));
  --handler-tint: light-dark(oklch(0.965 0.025 var(--hue)), oklch(0.29 0.035 var(--hue)));
}

/* A line of short facts, such as a date and a place. */
.facts { display: flex; flex-wrap: wrap; gap: 0.15rem 1rem; color: var(--muted-foreground) }
.facts > span { display: inline-flex; align-items: center; gap: 0.35rem }
.facts svg { flex: none }
.note { white-space: pre-line }

/* A session */
.session-heading { display: grid; gap: 0.5rem; margin-block-end: 1.25rem }
.panel > button, .reserve form > button { width: 100% }
.session { display: grid; gap: 1.25rem; grid-template-columns: minmax(0, 1fr); align-items: start }
.name-and-kennel { display: grid; gap: 0.75rem; grid-template-columns: minmax(0, 1fr) 6.5rem }
@media screen and (min-width: 56rem) {
  .session { grid-template-columns: minmax(0, 1fr) 22rem }
  .session > aside { order: 1 }
}

/* The running order */
.order { display: grid; gap: 0.375rem; margin: 0; padding: 0; list-style: none }
.order > li {
  display: grid;
  grid-template-columns: 4.75rem minmax(0, 1fr) auto;
  gap: 0.75rem;
  align-items: center;
  margin: 0;
  padding: 0.6rem 0.5rem 0.6rem 0.75rem;
  border-inline-start: 5px solid var(--handler);
  border-radius: 0.4rem;
  background: color-mix(in oklab, var(--muted) 45%, transparent);
  break-inside: avoid;
}
.order > li.mine { background: var(--handler-tint) }
.order > li.gap { border-inline-start: 5px dotted var(--border); background: none; color: var(--muted-foreground) }
.order .when { font-weight: 600; font-variant-numeric: tabular-nums; white-space: nowrap }
.order .gap .when { font-weight: 400 }
.order h3 { font-size: 1.3rem }
.order .facts, .order .note { font-size: 0.875rem }
.order .note { font-style: italic }
.order .handler { font-weight: 600; color: var(--handler-text) }
.dog-buttons { display: flex }
.picker { display: grid; grid-template-columns: minmax(0, 1fr); gap: 0.35rem; min-width: 0; padding: 0; border: 0 }
.picker input { width: 100% }
.picker [role=listbox] { grid-auto-rows: max-content; height: 11rem; overflow-y: auto } /* so that the buttons stay put while typing */
.picker [role=option] { padding-block: 0.25rem; white-space: normal }
@media (max-width: 40rem) {
  .order > li { gap: 0.5rem }
  .dog-buttons { flex-direction: column }
}
.free { max-width: none; padding: 0.6rem; border: 1px dashed var(--border); border-radius: 0.4rem; text-align: center }
.fetch-time { min-width: 5rem; font-size: 1.1rem; font-variant-numeric: tabular-nums; color: var(--primary-text) }

.stage-notice { display: flex; align-items: center; gap: 0.35rem; font-weight: 500 }
.stage-notice svg { flex: none }
.session:not(:has(> aside > *)) { grid-template-columns: minmax(0, 1fr) }
.session > aside:empty { display: none }

/* During the shoot */
.order > li.turn-done { border-color: var(--border); background: none; color: var(--muted-foreground) }
.order > .turn-done .note { display: none }
.order > .turn-current { outline: 2px solid var(--primary) }
.order .turn-current .when, .order .fetching { font-weight: 600; color: var(--primary-text) }
.order.set-aside > li { grid-template-columns: minmax(0, 1fr) auto }
.eyebrow { font-size: 0.8rem; font-weight: 600; letter-spacing: 0.06em; text-transform: uppercase; color: var(--primary-text) }
.controls { display: flex; flex-wrap: wrap; align-items: center; gap: 1rem 2rem; border: 2px solid var(--primary) }
.controls .on-camera { flex: 1 1 9rem }
.controls h2 { font-size: 2.5rem; line-height: 1.15 }
.controls .calls { display: grid; flex: 0 1 20.5rem; gap: 0.5rem }
.controls .calls > .primary { min-height: 4rem; font-size: 1.3rem }
.controls .calls > .row:last-child > button { flex: auto }
.up-next, #undoes { margin: 0; font-size: 0.875rem }
.up-next { min-height: 1lh; text-align: center } /* so that Go back stays put between presses */
.undo { flex-wrap: nowrap }
.undo > button { flex: none }
.countdown { text-align: center; color: var(--muted-foreground) }
.countdown b { display: block; font-size: 2.25rem; line-height: 1.1; font-variant-numeric: tabular-nums; color: var(--foreground) }
.countdown small { font-size: 1rem; color: inherit }
.countdown.late b { color: var(--destructive) }
.cue-place:empty { display: contents }
.cue { display: flex; align-items: center; gap: 1rem; padding: 1.25rem; border-radius: var(--radius); background: var(--muted) }
.cue + .cue { margin-block-start: 0.5rem }
.cue svg { flex: none; width: 2.5rem; height: 2.5rem }
.cue h2 { font-size: 1.6rem; line-height: 1.2; color: inherit }
.cue.urgent { background: var(--primary); color: var(--primary-foreground) }
@media (max-width: 40rem) {
  .controls { column-gap: 1rem }
  .controls .calls { flex-grow: 1 }
  .countdown b { font-size: 1.75rem }
}

/* A block for each slot */
.strip { display: grid; grid-template-columns: repeat(auto-fit, minmax(0.65rem, 1fr)); grid-auto-rows: 1.1rem; gap: 3px }
.strip > span { border: 1px dashed var(--input); border-radius: 0.3rem; opacity: 0.6 }
.strip > .booked { border-color: transparent; background: var(--handler); opacity: 1 }
.strip > .done { opacity: 0.3 }
.strip > .gap { border-color: transparent; background: repeating-linear-gradient(135deg, var(--input) 0 2px, transparent 2px 6px) }

/* The list of sessions */
.session-cards { display: grid; gap: 1rem; margin-block: 0; padding: 0; list-style: none }
.session-card { position: relative; display: grid; grid-template-columns: auto minmax(0, 1fr); gap: 1.25rem; align-items: start; margin: 0 }
.session-card:hover { border-color: var(--primary) }
.session-card > .stack { --gap: 0.65rem }
.session-card h2 { font-size: 1.35rem }
.session-card h2 a { color: inherit; text-decoration: none }
.session-card h2 a::after { content: ""; position: absolute; inset: 0 }
.date-tile { display: grid; width: 5rem; overflow: hidden; border: 1px solid var(--border); border-radius: 0.5rem; text-align: center }
.date-tile span { padding: 0.15rem; background: var(--primary); color: var(--primary-foreground); font-size: 0.8rem; font-weight: 600; text-transform: uppercase }
.date-tile b { padding-block: 0.6rem; font-family: var(--font-heading); font-size: 1.15rem }
.fetches { display: flex; flex-wrap: wrap; gap: 0.4rem; margin: 0; padding: 0; list-style: none }
.fetches li { margin: 0; padding: 0.2rem 0.7rem; border-radius: 1rem; background: color-mix(in oklab, var(--primary) 12%, transparent); font-size: 0.875rem }
@media (max-width: 40rem) {
  .session-card { gap: 0.75rem }
  .date-tile { width: 3.75rem }
  .date-tile b { font-size: 0.95rem }
}

/* A printout is the running order alone, for a clipboard. */
@media print {
  .session > aside, .dog-buttons, .print, .strip, .free, .controls, .cue, .shell > header { display: none }
  .session > section { padding: 0; border: 0; background: none }
  .order > li { border-block-end: 1px solid var(--border); border-radius: 0 }
}
