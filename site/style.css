@import "stet/look";
@palette { color: #f0569a }

:root {
  --radius: 0.8rem;
  --font-heading: Georgia, serif;
  --panel: rgb(24 12 36 / 0.84);
  --cream: #fff0dc;
  --gold: #e8b964;
}

html, body { margin: 0; height: 100%; overflow: hidden; background: #180c24; }
canvas { position: fixed; inset: 0; width: 100%; height: 100%; touch-action: none; cursor: pointer; }
canvas.tearing { cursor: grab; }
canvas:focus-visible { outline: 2px solid var(--gold); outline-offset: -2px; }
.no-gpu { position: fixed; inset: 40% 1rem auto; text-align: center; }

.sign {
  position: fixed; top: 0.5rem; left: 50%; translate: -50%; margin: 0; padding: 0.15em 1em 0.2em;
  border: 2px solid var(--gold); border-radius: 2em; background: #2a1038; box-shadow: 0 3px 10px #0008;
  color: var(--cream); font: italic 600 clamp(0.9rem, 3.1vmin, 2rem)/1.3 var(--font-heading);
  white-space: nowrap; pointer-events: none; user-select: none;
}

/* Only the dock takes the pointer, so the stick can be moved behind the rest. */
.controls {
  position: fixed; inset: auto 0.75rem 0.6rem;
  display: grid; justify-items: center; gap: 0.35rem;
  color: var(--cream); pointer-events: none; user-select: none;
}

.advice {
  margin: 0; padding: 0.15rem 0.9rem; border-radius: 1rem; background: var(--panel);
  font: italic 0.95rem/1.4 var(--font-heading); text-align: center;
}

.dock {
  display: flex; flex-wrap: wrap; align-items: center; justify-content: center; gap: 0.4rem 1.3rem;
  padding: 0.4rem 0.9rem; border: 1px solid rgb(232 185 100 / 0.45); border-radius: 1.6rem;
  background: var(--panel); pointer-events: auto;
}

.sugars, .heat, .actions { display: flex; align-items: center; gap: 0.4rem; }

.sugar {
  width: 2rem; height: 2rem; border-radius: 50%; transition: scale 0.12s;
  background: radial-gradient(circle at 35% 30%, #fff9, transparent 45%), var(--sugar);
}
.sugar:hover { scale: 1.15; }
.cherry { --sugar: #ff7fb5; }
.lemon { --sugar: #ffe577; }
.mint { --sugar: #86f0c0; }
.blueberry { --sugar: #78c4ff; }
.grape { --sugar: #bd92ff; }

/* The track is gold over the range that makes good threads. */
.heat input {
  appearance: none; width: 8rem; height: 2rem; min-height: 0; padding: 0;
  background: linear-gradient(90deg, #4d6fb8, #6f86b8 38%, var(--gold) 42% 63%, #d8562f 67%, #c0182c)
    center / 100% 0.45rem no-repeat;
}
.heat input::-webkit-slider-runnable-track { height: 1.1rem; background: none; }
.heat input::-moz-range-track, .heat input::-moz-range-progress { background: none; }
.heat input::-webkit-slider-thumb {
  appearance: none; width: 1.1rem; height: 1.1rem; margin: 0; border: 2px solid #180c24;
  border-radius: 50%; border-image: none; background: var(--cream); box-shadow: none; clip-path: none;
}
.heat input::-moz-range-thumb { border: 2px solid #180c24; background: var(--cream); }
.actions button:not(.ghost, .primary) { background: #4a2560; }
.actions .ghost { color: var(--cream); }
.heat span { min-width: 3.2em; white-space: nowrap; }

.books {
  position: absolute; left: 0; bottom: 0; display: grid; width: 9rem; margin: 0;
  padding: 0.5rem 0.75rem; border-radius: var(--radius); background: var(--panel); font-size: 0.8rem;
}
.books div { display: flex; justify-content: space-between; }
.books dt, .books dd { margin: 0; color: inherit; font: inherit; font-variant-numeric: tabular-nums; }
.books div:last-child { margin-top: 0.2rem; padding-top: 0.2rem; border-top: 1px solid; color: var(--gold); }

.toasts { --toasts-inset: 0.6rem 0.75rem auto auto; font-family: var(--font-heading); }
.toast, dialog { border-color: var(--gold); background: #2a1038; color: var(--cream); }
.toast button { min-width: 28px; min-height: 28px; }

/* With no room beside the dock, a tall window has the figures in a row above it. */
@media (max-width: 1150px) {
  .books { position: fixed; inset: 11.5% auto auto 0.5rem; width: 8rem; font-size: 0.7rem; }
}
@media (max-width: 1150px) and (orientation: portrait) {
  .books { position: static; grid-auto-flow: column; gap: 0.7rem; width: auto; padding-block: 0.3rem; }
  .books div { flex-direction: column; text-align: center; white-space: nowrap; }
  .books div:last-child { margin: 0; padding: 0 0 0 0.6rem; border-top: 0; border-left: 1px solid; }
  .dock { column-gap: 0.7rem; }
  .advice { font-size: 0.85rem; }
  .sugar { width: 1.8rem; height: 1.8rem; }
  .toasts { --toasts-inset: 3.5rem 0.75rem auto auto; }
  .heat input { width: 4.5rem; }
}

/* The smallest phones need narrower buttons, and less room between the figures. */
@media (max-width: 389px) {
  .controls { inset-inline: 0.25rem; }
  .dock { column-gap: 0.3rem; padding-inline: 0.25rem; }
  .sugars, .heat, .actions { gap: 0.2rem; }
  .heat input { width: min(4.5rem, 100vw - 260px); }
  .actions button:not(.icon) { padding-inline: 0.5rem; font-size: 0.85rem; white-space: nowrap; }
  .books { column-gap: 0.3rem; padding-inline: 0.4rem; font-size: 0.65rem; }
}

/* An upright window has 50vh - 28vw under the bowl. If that's too little, the advice goes above it. */
@media (max-width: 559px) and (orientation: portrait) and (max-height: calc(440px + 56vw)) {
  .advice { position: fixed; inset: 2.7rem 0.5rem auto; width: fit-content; margin-inline: auto; }
  .controls { bottom: 0.25rem; }
  .toasts { --toasts-inset: 2.5rem 0.5rem auto auto; }
  .toast ~ .toast { display: none; }
}

/* A phone held sideways has room for one row under the bowl, so the words go up on the awning. So
   does a window that's too narrow for the full-sized row, and too low for two. */
@media (min-width: 500px) and (max-width: 1150px) and (max-height: 480px),
  (min-width: 500px) and (max-width: 839px) and (max-height: 660px) and (orientation: landscape) {
  .sign { top: 0.3rem; left: 0.5rem; translate: none; font-size: 0.9rem; }
  .books { top: 2.4rem; padding-block: 0.3rem; line-height: 1.25; }
  .advice {
    position: fixed; inset: 0.45rem 0.5rem auto 10.5rem; width: fit-content; margin-inline: auto;
    font-size: 0.85rem;
  }

  .controls { inset: auto 0.25rem 0.25rem; grid-template-columns: 100%; }
  .dock { flex-wrap: nowrap; gap: 0.4rem; max-width: 100%; padding: 0.15rem 0.4rem; }
  .sugars { gap: 0; }
  .sugar {
    width: min(44px, 20vw - 80px); height: auto; aspect-ratio: 1;
    border: 5px solid transparent; background-clip: padding-box;
  }
  .actions { gap: 0.2rem; }
  .actions button { min-width: 44px; min-height: 44px; font-size: 0.85rem; white-space: nowrap; }
  .actions button:not(.icon) { padding-inline: 0.6rem; }

  /* The heat takes whatever width is left, with its degrees over the track. */
  .heat { position: relative; width: 10rem; min-width: 0; }
  .heat svg { display: none; }
  .heat input { width: 100%; height: 44px; padding-top: 14px; background-origin: content-box; }
  .heat span { position: absolute; inset: 0 0 auto; font-size: 0.75rem; text-align: center; pointer-events: none; }

  /* A stack of verdicts would reach the bowl, so only the newest shows. */
  .toasts { --toasts-inset: 0.2rem 0.5rem auto auto; }
  .toast { align-items: center; margin: 0; padding-block: 0; font-size: 0.85rem; }
  .toast ~ .toast { display: none; }
  .toast button { min-width: 44px; min-height: 44px; }
}

/* In the narrowest of those, the row only fits with smaller buttons, and the bowl is nearer the figures. */
@media (min-width: 500px) and (max-width: 559px) and (orientation: landscape) {
  .books { left: 0.25rem; width: 6.4rem; padding-inline: 0.4rem; font-size: 0.65rem; }
  .sugar { width: 30px; border-width: 2px; }
  .actions button { min-width: 32px; }
  .actions .icon { width: 32px; padding: 0; }
}
