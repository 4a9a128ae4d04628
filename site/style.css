@import "stet/look";

@palette { color: #b93a5b; gray: warm }

:root {
  --radius: 0.75rem;
  --font-size: 1rem;
  --font-heading: "Iowan Old Style", "Palatino Linotype", Georgia, serif;
  --tint: color-mix(in oklab, var(--primary) 8%, var(--card));
}

main { overflow-wrap: anywhere }
h1 { font-size: clamp(1.7rem, 4vw, 2.3rem) }
h2 { font-size: 1.35rem }

.brand { display: flex; align-items: center; gap: 0.5rem; font: 700 1.35rem var(--font-heading); color: var(--primary-text); text-decoration: none }
.account-link { display: flex; align-items: center; gap: 0.5rem; color: inherit; text-decoration: none }
.emblem { display: grid; place-items: center; flex: none; width: 2em; height: 2em; border-radius: 50%; font-size: 1.6rem; background: var(--tint) }
.tiles { display: grid; grid-template-columns: repeat(auto-fill, minmax(min(18rem, 100%), 1fr)); gap: 1rem; padding: 0; list-style: none }

.sign-in { width: 100%; max-width: 24rem; margin-inline: auto }
.signed-out { visibility: hidden }
.sign-in-again { width: 26rem; border: 0; background: none; box-shadow: none }
.sign-in-again[open] { display: grid; gap: 1rem }
.sign-in-again > .row { order: -1 }
.sign-in-again::backdrop { background: var(--background) }
fieldset[name=code] { display: contents }
