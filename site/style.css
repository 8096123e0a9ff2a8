@import "stet/look";

/* Newsprint and ink, with canal blue for water, and red kept for what's missing. */
@palette { color: #1d5c7a; gray: warm; buttons: ink }

:root {
  --background: light-dark(#faf6ec, #191714);
  --font-heading: "Iowan Old Style", Georgia, "Liberation Serif", serif;
  --radius: 3px;
  --gap-color: light-dark(#b3261e, #ff8f84);
  --gap-tint: light-dark(#f9e0d8, #45211d);
  --covered-color: light-dark(#2c6a3f, #85c99a);
  --plan-color: light-dark(#1d5c7a, #8cc8e6);
  --highlight: light-dark(#fbe49a, #574612);
  --water: light-dark(#6fb0cf, #3d7f9f);
  --earth: light-dark(#e9dfc6, #302b22);
  --leaves: light-dark(#c3d0a5, #3b4a32);
}

h1, h2, h3 { font-family: var(--font-heading); font-weight: 700 }
h1 { font-size: 2rem }
h2 { font-size: 1.4rem }
h3 { font-size: 1.1rem }
.shell > main { padding-top: 1.1rem }
.flow > dialog { margin: auto }
.shell > header { border-bottom: 3px double var(--foreground) }
.columns > section { gap: .6rem; padding-top: .5rem; border-top: 3px solid var(--foreground) }
.nameplate { font: 700 1.35rem/1.1 var(--font-heading) }
.masthead svg { display: block; width: 100%; height: auto }
.masthead { border-bottom: 3px double; font: italic 1.15rem/1.6 var(--font-heading); text-align: center }
.masthead .nameplate { font-size: clamp(2rem, 7vw, 3.2rem) }
.sample { padding: 0 .25rem; background: var(--gap-tint); color: var(--gap-color); font-size: .9em; font-weight: 700 }
.request a { color: inherit }

/* Words go on more lines rather than being cut off. The look keeps a row's small print to one. */
hgroup, dialog, .columns { overflow-wrap: anywhere }
.list li small { overflow: visible; white-space: normal }

/* Only the header shortens a name, which Account has in full. */
.shell > header > .row { min-width: 0 }
.shell > header > :not(.row) { flex-shrink: 0 }
.own-name { overflow: hidden; text-overflow: ellipsis; white-space: nowrap }

.sign-in { width: 100%; max-width: 24rem; margin-inline: auto }
.signed-out { visibility: hidden }
.sign-in-again { width: 26rem; border: 0; background: none; box-shadow: none }
.sign-in-again[open] { display: grid; gap: 1rem }
.sign-in-again > .row { order: -1 }
.sign-in-again::backdrop { background: var(--background) }
