@import "stet/look";

@palette { color: #c4501b; gray: warm }

:root {
  --radius: 12px;
  --font-sans: ui-rounded, "Nunito", "Segoe UI", system-ui, sans-serif;
  --font-heading: "Iowan Old Style", Georgia, serif;

  /* The canvas paints its leaves and grass in this color too. */
  --shade: #1f3d2b;
  --cream: #fff8e7;
  --ink: #3a2a1e;
}

body { background: var(--shade) }

main {
  display: grid;
  grid-template: auto minmax(170px, 1fr) auto / minmax(0, 1fr);
  min-height: 100dvh;
  background: var(--shade);
}

/* Only these lie on the shade. Anything else, such as a toast, has a light background of its own. */
main > header, .deck { color: var(--cream) }

main > header {
  display: flex;
  align-items: center;
  gap: min(8px, 1.2vw);
  padding: 8px min(16px, 2.5vw) 4px;
}

.nest span:has(> svg) { line-height: 0 }

/* On a small phone, a date's year goes on a second line. */
@media (width < 440px) {
  main > header .nest { align-self: stretch; height: auto; padding: 0 8px; font-size: 0.875rem }
  .nest .date { min-width: min-content; max-width: 4.2em; line-height: 1.1; white-space: normal; text-align: center }
}

/* The title wraps where the buttons need its room. */
h1 { margin: 0 auto 0 0; font-size: clamp(1rem, 4.6vw, 1.6rem) }

.stage { position: relative }

/* The nest is as wide as the deck (scene/layout.stet), so each card is under its chick. */
.deck {
  display: grid;
  gap: 6px;
  width: min(100%, 800px);
  margin-inline: auto;
  padding: 4px 5px 10px;
}

.cards { display: grid; grid-template-columns: repeat(4, minmax(0, 1fr)); gap: min(10px, 1vw) }

.message { display: grid; place-content: center; min-height: 1.9em; margin: 0; line-height: 1.25; text-align: center }

.controls { display: flex; align-items: center; gap: 8px; padding-inline: 4px }

.counts { display: flex; flex-wrap: wrap; gap: 0 16px; margin-right: auto; color: #c5d8bd; font-size: 0.85rem; line-height: 19px; white-space: nowrap }
.tally { display: contents }
.coughs { margin: 0 }
.counts b { color: var(--cream); font-size: 1.05rem; line-height: 1; font-variant-numeric: tabular-nums }

:is(.controls, main > header) button {
  height: 40px;
  border: 1px solid #ffffff38;
  background: #ffffff12;
  box-shadow: none;
  color: var(--cream);
  white-space: nowrap;

  &:hover { background: #ffffff2a }
  &:focus-visible { outline: 2px solid var(--cream) }
}

/* The look exempts a pressed button from a high-contrast theme, which would leave it cream. */
main > header button { forced-color-adjust: auto }

/* A button's key is a small badge on its corner. */
button:has(> kbd) { position: relative }

button > kbd {
  position: absolute;
  right: -3px;
  bottom: -5px;
  width: 15px;
  min-width: 0;
  padding: 0;
  border: 0;
  border-radius: 5px;
  background: #5b4a3a;
  box-shadow: none;
  color: var(--cream);
  font: 600 10px/15px var(--font-sans);
  text-align: center;
  text-transform: uppercase;
}

@media (hover: none), (width < 720px) {
  button > kbd { display: none }
}

.drop { min-width: 7.2em; font-weight: 700 }

/* Its width doesn't follow its label, so that no button moves from under a finger. */
.skip { width: 9.8em; font-weight: 700 }
.skip[aria-disabled="true"] { pointer-events: auto }

dialog, .outcome { --secondary: #f0e4c8 }
dialog { background: var(--cream); color: var(--ink) }
dialog.modal { display: grid; gap: 12px; width: min(560px, 100vw - 16px); padding: 16px 20px 20px }
.modal > * { margin: 0 }
.modal > header { display: flex; align-items: center; justify-content: space-between }
.modal h2 { margin: 0; font: 700 1.5rem var(--font-heading) }

/* A phone, upright or on its side. card.css has the same condition. */
@media (width < 720px), (height < 540px) {
  .deck { gap: 4px; padding-bottom: 6px }
  .message { min-height: 2.5em; font-size: min(0.88rem, 4vw) }
  .counts { flex-direction: column; font-size: 0.72rem; line-height: 14px }
  .counts b { font-size: 0.8rem }
}

/* The row under the cards is too short for full-sized buttons. */
@media (width < 520px), (width >= 600px) and (width < 1040px) and (height < 540px) {
  .controls { gap: 4px; padding-inline: 2px }
  .counts { flex: none }
  .controls button { padding-inline: 10px }
  .controls :is(.drop, .skip) { min-width: 0; padding-inline: 2px; font-size: 0.85rem }
  :is(.drop, .skip) > svg { display: none }
  .controls .drop { flex: none; width: 4.8em }
  .controls .skip { flex: 0 1 7.2em; width: 0; line-height: 1.1; white-space: normal }
}

/* A phone on its side has no room under the scene, so the deck goes beside it. */
@media (width >= 600px) and (height < 540px) {
  main { grid-template: auto minmax(170px, 1fr) / minmax(0, 1fr) clamp(320px, 50%, 560px) }
  main > header { gap: 4px; padding: 4px 8px }
  main .wide-only { display: none }
  h1 { font-size: clamp(0.9rem, 2.3vw, 1.6rem) }
  .deck { grid-area: 1 / 2 / -1; grid-template-rows: auto 1fr auto; padding-top: 6px }
  .cards { gap: 4px }
  .message { font-size: 0.8rem }
}
