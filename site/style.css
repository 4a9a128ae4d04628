@import "stet/look";

@palette { color: #b93a5b; gray: warm }

:root {
  --radius: 0.75rem;
  --font-size: 1rem;
  --font-heading: "Iowan Old Style", "Palatino Linotype", Georgia, serif;
  --tint: color-mix(in oklab, var(--primary) 8%, var(--card));
}

main { overflow-wrap: anywhere }
h1 { font-size: clamp(1.7rem, 4vw, 2.3rem) }
h2 { margin-block: 0; font: 700 1.45rem / 1.25 var(--font-heading) }
[role=alertdialog] h2 { margin-block-end: 1rem }

.brand { display: flex; align-items: center; gap: 0.5rem; font: 700 1.35rem var(--font-heading); color: var(--primary-text); text-decoration: none }
.account-link { display: flex; align-items: center; gap: 0.5rem; color: inherit; text-decoration: none }
.emblem { display: grid; place-items: center; flex: none; width: 2em; height: 2em; border-radius: 50%; font-size: 1.6rem; background: var(--tint) }
.tiles { display: grid; grid-template-columns: repeat(auto-fill, minmax(min(18rem, 100%), 1fr)); gap: 1rem; padding: 0; list-style: none }

.sign-in { width: 100%; max-width: 24rem; margin-inline: auto }
.signed-out { visibility: hidden }
.sign-in-again { width: 26rem; border: 0; background: none; box-shadow: none }
.sign-in-again[open] { display: grid; gap: 1rem }
.sign-in-again > .row { order: -1 }
.sign-in-again::backdrop { background: var(--background) }
fieldset[name=code] { display: contents }

/* Forms and other screens with one thing on them */
.sheet { width: 100%; max-width: 38rem; margin-inline: auto }
.centered { align-items: center; justify-items: center; padding: 2.5rem 1.5rem; text-align: center }
.centered > :is(button, .button) { align-self: center; justify-self: center }
.pair { display: grid; grid-template-columns: repeat(auto-fit, minmax(12rem, 1fr)); gap: 1rem }

/* The home screen */
.shelf { padding-block-start: 0; border-block-start: 0 }
.tile { display: flex; align-items: start; gap: 1rem; color: inherit; text-decoration: none }
.tiles > li { display: grid; margin: 0 }
.tile:hover { border-color: var(--primary) }
.tile > div { display: grid; justify-items: start; gap: 0.25rem }
.tile .badge { margin-block-start: 0.5rem; white-space: normal }
.tile h3 { font-size: 1.15rem }

/* A collection */
.heading { display: flex; align-items: center; gap: 1rem; padding-block-end: 0.75rem }
.heading hgroup { flex: 1 }
.emblem.large { font-size: clamp(1.7rem, 4vw, 2.3rem) }
.collection { display: grid; grid-template-columns: minmax(0, 1fr); align-items: start; gap: 2rem }
.collection > .stack { gap: 1.5rem }
@media (min-width: 58rem) { .collection { grid-template-columns: minmax(0, 1fr) 21rem } }
.note { padding-inline-start: 1rem; border-inline-start: 3px solid var(--primary); white-space: pre-line }
.people { display: grid; gap: 0.75rem; padding: 0; list-style: none }
.people li { display: flex; align-items: center; gap: 0.75rem; margin: 0 }
.people li > div { display: grid; flex: 1; line-height: 1.3 }
.people .remove { flex: none; width: 1.75rem }
.invite-link { width: 100%; max-width: none; font-size: 0.8rem; text-overflow: ellipsis }
.private { background: var(--tint); border-color: color-mix(in oklab, var(--primary) 25%, var(--card)) }
.private form { margin-block: 0 }
:is(.private, .new-gift) button:not(.primary, .link) { background: var(--card); box-shadow: inset 0 0 0 1px var(--border) }
.eyebrow { display: flex; align-items: center; gap: 0.4rem; font-size: 0.85rem; font-weight: 600; color: var(--primary-text) }
.limit-row { display: flex; align-items: start; gap: 0.75rem }
.limit-row > div { flex: 1; min-width: 0; max-width: 14rem }
.limit-row :is(.input, button) { height: 3rem; padding-block: 0 }
.limit-row input { height: 100% }
.limit-row .input > span { flex: none; align-self: center }
.limit-row .input, .limit-row input { align-items: center; font-size: 1.3rem; font-weight: 600 }

/* Gift ideas */
.gifts { display: grid; gap: 0.75rem; padding: 0; list-style: none }
.gift { display: flex; flex-wrap: wrap; align-items: center; gap: 0.75rem 1.5rem; margin: 0; padding: 1rem 1.25rem }
.gift .about { display: grid; flex: 1 1 9rem; gap: 0.25rem }
.gift h3 { font-size: 1.15rem }
.gift .buttons { gap: 0.4rem }
.gift .about .row { gap: 0.25rem 1rem }
.gift.out-of-reach { border-style: dashed; background: none; box-shadow: none; color: var(--muted-foreground) }
.heart[aria-pressed=true] { background: var(--tint); color: var(--primary-text) }
.heart[aria-pressed=true] svg { fill: currentColor }
.price { font-weight: 600 }
.own-share { display: grid; text-align: end; line-height: 1.25 }
.own-share strong { font-size: 1.3rem; font-variant-numeric: tabular-nums }
.new-gift { display: grid; max-width: none; align-items: start; gap: 0.75rem; padding: 1rem 1.25rem; border-radius: var(--radius); background: var(--muted) }
@media (max-width: 40rem) { .gift :is(.own-share, .buttons) { flex-basis: 100%; text-align: start } }
@media (min-width: 40rem) {
  .new-gift { grid-template-columns: 3fr 7rem 2fr }
  .new-gift > button { justify-self: start }
  .new-gift > .form-error { grid-column: 1 / -1 }
}

/* The chosen gift */
.chosen .price { font-size: 1.3rem }
.chosen progress { width: 100%; height: 0.6rem; border-radius: 0.3rem }
.chosen progress::-webkit-progress-bar, .chosen progress::-webkit-progress-value { height: 100% }
.chosen progress::-moz-progress-bar { height: 100% }
.amount { font: 700 clamp(2.4rem, 7vw, 3.4rem) / 1 var(--font-heading); font-variant-numeric: lining-nums }

/* The card */
.greeting { display: grid; justify-items: center; gap: 1rem; margin-block-end: 1rem; padding: clamp(1.25rem, 4vw, 3rem); border-radius: 1.5rem; background: var(--tint) }
.greeting .emblem { background: var(--card) }
.greeting h1 { margin: 0; text-align: center }
.greeting ul { display: flex; flex-wrap: wrap; justify-content: center; align-items: start; gap: 1.25rem; width: 100%; padding: 1rem 0 0; list-style: none }
.greeting li { display: grid; flex: 0 1 18rem; gap: 0.75rem; margin: 0; rotate: -1deg; break-inside: avoid }
.greeting li:nth-child(even) { rotate: 1.2deg }
.greeting li p { font: italic 1.2rem / 1.4 var(--font-heading); white-space: pre-line }
.greeting b { color: var(--primary-text); text-align: end }
@media print { .screen-only, .shell > header { display: none } }

/* The welcome, and its made-up group */
.welcome { display: grid; gap: 2rem; padding-block-start: 1.5rem }
.welcome > hgroup h1 { font-size: clamp(2.2rem, 6vw, 3.6rem); line-height: 1.1 }
.welcome > hgroup p { margin-block-start: 0.75rem; font-size: 1.15rem }
@media (min-width: 58rem) {
  .welcome { grid-template-columns: minmax(0, 1fr) 24rem; column-gap: 5rem }
  .entrance { grid-row: span 2; align-self: center }
}
.demo { margin: 0 }
.demo input { width: 100%; max-width: none }
.demo ul { display: grid; grid-template-columns: repeat(5, minmax(0, 1fr)); align-items: end; gap: 0.25rem; padding: 0; list-style: none }
.demo li { display: grid; justify-items: center; margin: 0; text-align: center; white-space: nowrap; font-size: clamp(0.85rem, 3vw, 1rem) }
.demo small { font-size: 0.85em }
.glass { display: flex; align-items: end; box-sizing: content-box; width: 65%; margin-block-end: 0.5rem; overflow: hidden; border: 2px solid color-mix(in oklab, var(--primary) 45%, var(--card)); border-top: 0; border-radius: 0 0 0.7rem 0.7rem; background: var(--tint) }
.poured { flex: 1; background: var(--primary) }
