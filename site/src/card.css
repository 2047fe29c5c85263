/* The canvas draws each chick in the same color (scene/chicks.stet). */
.pip { --down: #ffd45e }
.tuck { --down: #ffab91 }
.moss { --down: #b5d97a }
.dot { --down: #9fd0f0 }

.chick {
  container-type: inline-size;
  display: flex;
  flex-direction: column;
  gap: 6px;
  min-width: 0;
  padding: 8px;
  border-top: 5px solid var(--down);
  border-radius: 12px;
  background: var(--cream);
  color: var(--ink);
}

.chick.in-danger { background: #ffe3dc; box-shadow: 0 0 0 3px #ff6a55 }

p, h2 { margin: 0 }
h2 { font-size: 1.2rem; line-height: 1.2 }

.heading { display: flex; align-items: center; justify-content: space-between }

.feathers { display: flex; color: #cdbfa6 }
.feathers span { display: flex }
.feathers :global(svg) { width: 19px; height: 19px }
.on-offer { color: #b87800 }
.grown { color: #8a3410 }
.grown :global(svg) { fill: #f58a45 }

/* The line is kept while it's empty, so that the scene doesn't jump at the first meal. */
.digested { min-height: 1lh; margin-block: -3px; color: #2c6b34; font: 700 0.85rem/15px var(--font-heading); text-align: center }

.strength { display: flex; align-items: center; gap: 8px; font-size: 0.8rem }
.strength p { white-space: nowrap; text-align: center }
.strength b { display: inline-block; min-width: 2ch; font-variant-numeric: tabular-nums }
.bar { flex: 1; height: 8px; overflow: hidden; border-radius: 4px; background: #e6dcc6 }
.bar div { height: 100%; border-radius: 4px; background: #5c9a48; transition: width 0.25s }
.in-danger .bar div { background: #d6301c }
.in-danger .strength { color: #a81f0f }

.ideas { display: grid; justify-items: center; gap: 0; width: 100%; padding: 1px 0; border-radius: 6px }
.ideas:hover { background: rgb(58 42 30 / 0.07) }

/* An idea that doesn't fit wraps out of sight, so none is cut in half. */
.examples {
  display: flex;
  flex-wrap: wrap;
  justify-content: center;
  gap: 0 10px;
  height: 22px;
  overflow: hidden;
  color: #6b5a48;
  font: 1.05rem/22px var(--font-heading);
}

.no-idea { font-size: min(1em, 18cqw); white-space: nowrap }
.idea b { color: #b3400c }
.more { color: #6b5a48; font-size: 0.7rem; line-height: 1.3; text-decoration: underline }

.moves { display: grid; grid-template-columns: 44fr 56fr; gap: 5px; margin-top: auto }

.moves button {
  min-width: 0;
  height: 40px;
  padding: 0;
  border: 0;
  border-radius: 9px;
  background: var(--down);
  box-shadow: inset 0 -3px rgb(58 42 30 / 0.22);
  color: var(--ink);
  font-size: 0.9rem;
  font-weight: 700;
  white-space: nowrap;
}

.moves .digest { background: #c4501b; color: #fff }
.moves .cough { grid-column: 1 / -1; height: 32px; background: #e6dcc6 }
.moves .advised { background: #a81f0f; box-shadow: 0 0 0 2px #ffcf3f; color: #fff }
.moves button:hover { filter: brightness(1.06) }

.moves button[aria-disabled="true"] {
  background: rgb(58 42 30 / 0.07);
  box-shadow: none;
  color: #8d7f6c;
  font-weight: 500;
  opacity: 1;
  pointer-events: auto;
}

.flown { margin: auto; font-size: 0.9rem; text-align: center }
.flown strong { display: block; color: #2c6b34; font: 700 1.3rem var(--font-heading) }

@media (width < 720px), (height < 540px) {
  .chick { gap: 3px; padding: 4px 3px 3px }
  .heading, .strength { flex-direction: column; gap: 3px }
  h2 { font-size: 1.05rem }
  .feathers :global(svg) { width: min(17px, 15cqw); height: 15px }
  .digested { margin-block: -2px; font-size: 0.75rem; line-height: 13px }
  .strength { font-size: min(0.72rem, 13cqw) }
  .bar { flex: none; width: 100%; height: 6px }
  .moves { grid-template-columns: 100%; gap: 3px }
  .moves button { font-size: min(0.9rem, 16cqw) }
  .moves .cough { height: 40px }
  .examples { font-size: min(1.05rem, 22cqw) }
  .flown { font-size: min(0.9rem, 17cqw) }
  .flown strong { font-size: 1rem }
}

/* On a touch screen the look would make these taller, and leave no room for a long message. */
@media (height < 700px) and (width < 720px), (height < 540px) {
  .moves button, .moves .cough { height: 34px; min-height: 0 }
}
