@import "stet/look";

/* The green of an old display case, on paper. Amber is kept for specimens that are under half. */
@palette { color: #2f5d50; gray: warm }

:root {
  --radius: 5px;
  --font-size: 15px;
  --font-heading: "Iowan Old Style", "Palatino Linotype", Palatino, Georgia, "Liberation Serif", serif;
  --plenty: light-dark(#3f7564, #6fae9a);
  --scarce: light-dark(#b9741a, #e0a34e);
}

h1, h2, hgroup, .stats dd, .alert { overflow-wrap: anywhere }
h1 { font-size: 2rem }
h2 { font-family: var(--font-heading); font-size: 1.4rem }

/* The frame */

.brand {
  font-family: var(--font-heading);
  font-size: 1.15rem;
  line-height: 1.15;
  white-space: normal;
}
.whoami { flex-wrap: nowrap; min-width: 0 }
.whoami > a {
  display: flex;
  flex: 1;
  align-items: center;
  gap: 0.5rem;
  min-width: 0;
  color: inherit;
  text-decoration: none;
}
.whoami .name { overflow: hidden; text-overflow: ellipsis; white-space: nowrap }

@media (max-width: 40rem) {
  .brand { font-size: 1rem; white-space: nowrap }
  .whoami .name { display: none }
}

/* Layout */

.flow > section, .columns > section { border-top: 1px solid var(--border) }
.with-aside > * > * { margin-block: 0 }
.alert, .alert p { max-width: none }
.card .stats > div { padding-top: 0; border-top: 0 }
.card + .with-aside { margin-top: 2rem }
[role=option] .titled { padding-block: 0.4rem }

.with-aside {
  display: grid;
  gap: 2rem 3rem;
  align-items: start;
  grid-template-columns: minmax(0, 1fr);
}
.with-aside > * { display: grid; gap: 2rem; grid-template-columns: minmax(0, 1fr) }
@media (min-width: 70rem) { .with-aside { grid-template-columns: minmax(0, 1fr) 17rem } }
@media (width < 70rem) { .first-when-narrow { order: -1 } }

.pair { display: grid; gap: 1rem; grid-template-columns: repeat(auto-fit, minmax(11rem, 1fr)) }
.heading {
  display: flex;
  flex-wrap: wrap;
  align-items: baseline;
  justify-content: space-between;
  gap: 0.5rem 1rem;
}
.titled { display: grid; gap: 0.125rem; min-width: 0; overflow-wrap: anywhere }
.titled > :first-child { font-weight: 600 }
.titled small { color: var(--muted-foreground); font-weight: 400 }
.prose { max-width: 70ch; overflow-wrap: anywhere; white-space: pre-line }

.requests, .people { display: grid; gap: 0.75rem; margin: 0; padding: 0; list-style: none }
.people li { display: flex; align-items: center; gap: 0.625rem; margin: 0 }

/* Requests */

.request { position: relative; display: grid; gap: 1rem; margin: 0 }
.request:has(a:hover) { border-color: var(--ring) }
.request a {
  color: inherit;
  font-family: var(--font-heading);
  font-size: 1.2rem;
  text-decoration: none;
}
.request a::after { content: ""; position: absolute; inset: 0; z-index: 1 }

.turns .request { flex: 1; min-width: 0; padding: 0.75rem 0.5rem }

.measures { display: flex; flex-wrap: wrap; gap: 1rem 2.5rem; font-size: 0.85rem }
.measures > div {
  display: grid;
  flex: 0 1 13.5rem;
  align-items: center;
  gap: 0.5rem;
  grid-template-rows: minmax(1rem, auto) auto;
}
.measures > :first-child { flex: 1 1 15rem }
.tally {
  --seat-size: 1.25rem;
  display: flex;
  flex-wrap: wrap;
  align-items: center;
  gap: 0.75rem 1.5rem;
}

.entry { max-width: 44rem }
/* It scrolls, so that the note under it stays in sight. */
.entry [role="listbox"] { grid-auto-rows: max-content; max-height: 50vh; overflow-y: auto }
.share {
  display: inline-grid;
  align-items: center;
  gap: 0.5rem;
  grid-template-columns: 8rem minmax(3rem, auto);
}

.rule { display: grid; gap: 0.75rem; margin: 0; grid-template-columns: 1fr }
.rule > div {
  display: block;
  padding-inline-start: 0.75rem;
  border-inline-start: 4px solid var(--plenty);
}
.rule > .bar-unanimity { border-color: var(--scarce) }
.rule dt { color: var(--foreground); font-weight: 600 }
.rule dd { margin: 0; color: var(--muted-foreground) }

/* Votes */

.ballot { max-width: none; border-color: var(--ring) }
.choices { display: flex; flex-wrap: wrap; gap: 0.5rem }
.choices label {
  flex: 1;
  padding: 0.625rem 0.75rem;
  border: 1px solid var(--border);
  border-radius: var(--radius);
  cursor: pointer;
}
.choices label:has(:checked) { border-color: var(--ring); background: var(--selected) }

.voters { margin: 0; padding: 0; list-style: none }
.voters li {
  display: flex;
  gap: 0.75rem;
  margin: 0;
  padding-block: 0.875rem;
  border-top: 1px solid var(--border);
}
.voters li > div { display: grid; flex: 1; align-content: center; gap: 0.25rem; min-width: 0 }

/* Signing in */

.lobby {
  display: grid;
  min-height: 100dvh;
  padding: 1.5rem;
  gap: 1.5rem;
  place-content: center;
  grid-template-columns: minmax(0, 26rem);
}
.shell .lobby { min-height: 60dvh }
.lobby:has(.welcome) { grid-template-columns: minmax(0, 56rem) }
.welcome {
  display: grid;
  align-items: center;
  gap: 2.5rem 4rem;
  grid-template-columns: repeat(auto-fit, minmax(min(100%, 20rem), 1fr));
}
.welcome h1 { font-size: clamp(2.25rem, 6vw, 3.5rem); line-height: 1.05 }
.welcome .emblem { width: 3.5rem; height: 3.5rem; color: var(--plenty); stroke-width: 1.25 }

.sign-in { width: 100%; max-width: 24rem; margin-inline: auto }
.signed-out { visibility: hidden }
.sign-in-again { width: 26rem; border: 0; background: none; box-shadow: none }
.sign-in-again[open] { display: grid; gap: 1rem }
.sign-in-again > .row { order: -1 }
.sign-in-again::backdrop { background: var(--background) }
