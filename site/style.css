@import "stet/look";
@palette { color: #f0569a }

:root {
  --radius: 0.8rem;
  --font-heading: Georgia, serif;
  --panel: rgb(24 12 36 / 0.84);
  --cream: #fff0dc;
  --gold: #e8b964;

  /* The card hangs left of the customer, who begins 30vh left of the middle of a wide window. */
  --card-width: clamp(9.4rem, 50vw - 33vh, 17rem);
}

html, body { margin: 0; height: 100%; overflow: hidden; background: #180c24; }
canvas { position: fixed; inset: 0; width: 100%; height: 100%; touch-action: none; cursor: pointer; }
canvas.tearing { cursor: grab; }
canvas:focus-visible { outline: 2px solid var(--gold); outline-offset: -2px; }
.no-gpu { position: fixed; inset: 40% 1rem auto; text-align: center; }

.sign {
  position: fixed; top: 0.5rem; left: 50%; translate: -50%; margin: 0; padding: 0.15em 1em 0.2em;
  border: 2px solid var(--gold); border-radius: 2em; background: #2a1038; box-shadow: 0 3px 10px #0008;
  color: var(--cream); font: italic 600 clamp(0.9rem, 3.1vmin, 2rem)/1.3 var(--font-heading);
  white-space: nowrap; pointer-events: none; user-select: none;
}

/* Only the dock takes the pointer, so the stick can be moved behind the rest. */
.controls {
  position: fixed; inset: auto 0.75rem 0.6rem;
  display: grid; justify-items: center; gap: 0.35rem;
  color: var(--cream); pointer-events: none; user-select: none;
}

.advice {
  margin: 0; padding: 0.15rem 0.9rem; border-radius: 1rem; background: var(--panel);
  font: italic 0.95rem/1.4 var(--font-heading); text-align: center;
}

.dock {
  display: flex; flex-wrap: wrap; align-items: center; justify-content: center; gap: 0.4rem 1.3rem;
  padding: 0.4rem 0.9rem; border: 1px solid rgb(232 185 100 / 0.45); border-radius: 1.6rem;
  background: var(--panel); pointer-events: auto;
}

.sugars, .heat, .actions { display: flex; align-items: center; gap: 0.4rem; }
.icons { display: flex; }
.icons .icon { padding: 0; }

.sugar {
  width: 2rem; height: 2rem; border-radius: 50%; transition: scale 0.12s;
  background: radial-gradient(circle at 35% 30%, #fff9, transparent 45%), var(--sugar);
}
.sugar:hover { scale: 1.15; }
.cherry { --sugar: #ff7fb5; }
.lemon { --sugar: #ffe577; }
.mint { --sugar: #86f0c0; }
.blueberry { --sugar: #78c4ff; }
.grape { --sugar: #bd92ff; }

/* The track is gold over the range that makes good threads. */
.heat input {
  appearance: none; width: 8rem; height: 2rem; min-height: 0; padding: 0;
  background: linear-gradient(90deg, #4d6fb8, #6f86b8 38%, var(--gold) 42% 63%, #d8562f 67%, #c0182c)
    center / 100% 0.45rem no-repeat;
}
.heat input::-webkit-slider-runnable-track { height: 1.1rem; background: none; }
.heat input::-moz-range-track, .heat input::-moz-range-progress { background: none; }
.heat input::-webkit-slider-thumb {
  appearance: none; width: 1.1rem; height: 1.1rem; margin: 0; border: 2px solid #180c24;
  border-radius: 50%; border-image: none; background: var(--cream); box-shadow: none; clip-path: none;
}
.heat input::-moz-range-thumb { border: 2px solid #180c24; background: var(--cream); }
.actions button:not(.ghost, .primary) { background: #4a2560; }
.actions .ghost { color: var(--cream); }
.heat span { min-width: 3.2em; white-space: nowrap; }

.figures {
  position: absolute; left: 0; bottom: 0; display: grid; width: 9rem; margin: 0;
  padding: 0.5rem 0.75rem; border-radius: var(--radius); background: var(--panel); font-size: 0.8rem;
}
.figures div { display: flex; justify-content: space-between; }
.figures dt, .figures dd { margin: 0; color: inherit; font: inherit; font-variant-numeric: tabular-nums; }
.figures div:last-child { margin-top: 0.2rem; padding-top: 0.2rem; border-top: 1px solid; color: var(--gold); }

.order {
  position: fixed; top: 0.5rem; left: 0.5rem; box-sizing: border-box;
  display: grid; grid-template-columns: auto 1fr; align-items: center; gap: 0.3em 0;
  width: var(--card-width); padding: 0.5em 0.7em;
  border: 1px solid var(--gold); border-radius: 0.7em; background: rgb(24 12 36 / 0.92); color: var(--cream);
  font-size: clamp(0.6875rem, min(3.2vh, 1.6vw, var(--card-width) / 15), 0.9rem); line-height: 1.2;
  pointer-events: none; user-select: none;
}
.order > * { grid-column: 1 / -1; margin: 0; }
.order .pair { display: flex; justify-content: space-between; white-space: nowrap; }
.order .customer, .order .till, .order .best { color: var(--gold); }
.order .headline { font: italic 600 1.1em/1.1 var(--font-heading); }
.order .cut { grid-column: 1; width: 3.6em; margin-right: 0.4em; }
.order .cut + .headline { grid-column: 2; }
.cut path { fill: var(--sugar); }
.cut .swirls { fill: none; stroke: var(--sugar); stroke-width: 3.6; stroke-linecap: round; }
.cut .cone { fill: var(--cream); }
.points { display: flex; flex-wrap: wrap; gap: 0 0.35em; max-width: 16em; padding: 0; list-style: none; }
.points li { display: flex; align-items: center; margin: 0; color: #c3aed2; }
.points .met { color: #9df5cd; }
.points svg { width: 1em; height: 1em; stroke-width: 3; }
.order button { min-height: 44px; padding-block: 0; font-size: 1.1em; pointer-events: auto; }

.toasts { --toasts-inset: 0.6rem 0.75rem auto auto; font-family: var(--font-heading); }
.toast, dialog { border-color: var(--gold); background: #2a1038; color: var(--cream); }
.toast button { min-width: 28px; min-height: 28px; }

/* With no room beside the dock, the figures go under the verdict. A stack of verdicts would cover
   them or the card, so only the newest shows. */
@media (max-width: 1150px) {
  .figures { position: fixed; inset: 5.5rem 0.5rem auto auto; width: 8rem; font-size: 0.7rem; }
  .toast { align-items: center; margin: 0; padding-block: 0.2rem; font-size: 0.85rem; line-height: 1.25; }
  .toast ~ .toast { display: none; }
  .actions > button { padding-inline: 0.5rem; }
}

/* A tall window has the figures in a row above the dock. Its card is over the customer, whose hat
   is 40vw above the middle. */
@media (max-width: 1150px) and (orientation: portrait) {
  .figures { position: static; grid-auto-flow: column; gap: 0.7rem; width: auto; padding-block: 0.3rem; }
  .figures div { flex-direction: column; text-align: center; white-space: nowrap; }
  .figures div:last-child { margin: 0; padding: 0 0 0 0.6rem; border-top: 0; border-left: 1px solid; }
  .dock { column-gap: 0.7rem; }
  .actions { gap: 0.2rem; }
  .advice { font-size: 0.85rem; }
  .sugar { width: 1.8rem; height: 1.8rem; }
  .toasts { --toasts-inset: 3.5rem 0.75rem auto auto; }
  .heat input { width: 4.5rem; }

  .order {
    inset: max(4.6rem, 50vh - 41vw - 5.8em) 0 auto; gap: 0.1em 0; width: min(100vw - 1rem, 27em);
    margin-inline: auto; padding: 0.25em 0.5em; font-size: clamp(0.75rem, min(3.4vw, 2vh), 1rem);
  }
  .order .cut { grid-row: 1 / 3; width: 2.2em; }
  .order:has(.cut) .pair:first-child { grid-column: 2; }
  .order .headline { font-size: 1em; }
  .order .points { justify-content: space-between; max-width: none; }
  .order:has(button) { grid-template-columns: 1fr auto; }
  .order:has(button) p { grid-column: 1; }
  .order button { grid-area: 1 / 2 / 3; }
}

/* The smallest phones need narrower buttons, and less room between the figures. */
@media (max-width: 389px) {
  .controls { inset-inline: 0.25rem; }
  .dock { column-gap: 0.3rem; padding-inline: 0.25rem; }
  .sugars, .heat, .actions { gap: 0.2rem; }
  .heat input { width: min(4.5rem, 100vw - 260px); }
  .actions > button { font-size: 0.85rem; white-space: nowrap; }
  .icons .icon { width: min(44px, 25vw - 40px); min-width: 0; }
  .figures { column-gap: 0.3rem; padding-inline: 0.4rem; font-size: 0.65rem; }
}

/* With no room between the sign and the card, a verdict goes over the sign. */
@media (max-width: 1150px) and (orientation: portrait) and (max-height: calc(450px + 82vw)) {
  .toasts { --toasts-inset: 0.4rem 0.5rem auto auto; width: calc(100vw - 1rem); }
}

/* One that's nearly square has no room over the customer, so the card goes to their right. */
@media (min-width: 560px) and (max-width: 1150px) and (orientation: portrait) and (max-height: calc(325px + 76vw)) {
  .order { inset: max(3.8rem, 7vw) 0.5rem auto auto; width: min(54vw, 27em); }
}

/* An upright window has 50vh - 28vw under the bowl. If that's too little, the advice goes above it. */
@media (max-width: 559px) and (orientation: portrait) and (max-height: calc(440px + 56vw)) {
  .advice { position: fixed; inset: 2.4rem 0.5rem auto; width: fit-content; margin-inline: auto; line-height: 1.1; }
  .controls { bottom: 0.25rem; }
  .toast { min-height: 4rem; }
}

/* In a narrow window with no room over the customer, the card takes the top right corner, and the
   rest keeps to its left or under it. */
@media (max-width: 559px) and (orientation: portrait) and (max-height: calc(262px + 76vw)),
  (max-width: 499px) and (orientation: landscape) {
  .sign { top: 0.25rem; left: 0.25rem; translate: none; padding-inline: 0.5em; font-size: 0.7rem; }
  .figures { inset: 2.3rem auto auto 0.25rem; }
  .order {
    inset: 0.15rem 0.25rem auto auto; gap: 0; width: max(12.1rem, 58vw); padding: 0.1em 0.4em;
    font-size: 0.6875rem;
  }
  .order .cut { grid-row: 1 / 3; width: 2.6em; }
  .order:has(.cut) .pair:first-child { grid-column: 2; }
  .order .headline { font-size: 1em; }
  .order .points { justify-content: start; max-width: 16em; }
  .toasts { --toasts-inset: 5.6rem 0.25rem auto auto; width: 58vw; }
  .toast { gap: 0; min-height: 0; padding-inline: 0.5rem 0; font-size: 0.7rem; line-height: 1.1; }
}
@media (max-width: 559px) and (orientation: portrait) and (max-height: calc(262px + 76vw)) {
  .advice { inset: 1.75rem 62vw auto 0.25rem; padding-inline: 0.3rem; border-radius: 0.5rem; font-size: 0.7rem; }
}

/* A phone held sideways has room for one row under the bowl, so the words go up on the awning. So
   does a window that's too narrow for the full-sized row, and too low for two. */
@media (min-width: 500px) and (max-width: 1150px) and (max-height: 480px),
  (min-width: 500px) and (max-width: 839px) and (max-height: 660px) and (orientation: landscape) {
  .order { top: 0.15rem; left: 0.25rem; gap: 0.1em 0; padding: 0.25em 0.4em; }
  .order .cut { width: 2.9em; }
  .order .headline { font-size: 1em; }
  .order button { min-height: 36px; }
  .sign { top: 0.2rem; left: calc(var(--card-width) + 0.5rem); translate: none; padding-inline: 0.6em; font-size: 0.9rem; }
  .figures { top: 3.3rem; right: 0.25rem; width: 7.2rem; padding: 0.3rem 0.5rem; line-height: 1.2; }
  .advice {
    position: fixed; inset: 0.25rem 0.25rem auto calc(var(--card-width) + 9.6rem); width: fit-content;
    margin-inline: auto; padding-inline: 0.5rem; font-size: clamp(0.75rem, 2vw, 0.85rem); line-height: 1.15;
  }

  .controls { inset: auto 0.25rem 0.25rem; grid-template-columns: 100%; }
  .dock { flex-wrap: nowrap; gap: 0.4rem; max-width: 100%; padding: 0.15rem 0.4rem; }
  .sugars { gap: 0; }
  .sugar {
    width: min(44px, 20vw - 80px); height: auto; aspect-ratio: 1;
    border: 5px solid transparent; background-clip: padding-box;
  }
  .actions { gap: 0.2rem; }
  .actions button { min-width: 44px; min-height: 44px; font-size: 0.85rem; white-space: nowrap; }
  .actions > button { padding-inline: 0.4rem; }
  .icons .icon { width: min(44px, 10vw - 20px); min-width: 0; }

  /* The heat takes whatever width is left, with its degrees over the track. */
  .heat { position: relative; width: 10rem; min-width: 0; }
  .heat svg { display: none; }
  .heat input { width: 100%; height: 44px; padding-top: 14px; background-origin: content-box; }
  .heat span { position: absolute; inset: 0 0 auto; font-size: 0.75rem; text-align: center; pointer-events: none; }

  /* A verdict takes the sign's place. It keeps right of the customer, and above the figures. */
  main:has(.toast) .sign { opacity: 0; }
  .toasts { --toasts-inset: 0.2rem 0.25rem auto auto; width: min(50vw + 12vh, 24rem); }
  .toast { gap: 0; padding: 0 0 0 0.6rem; font-size: clamp(0.75rem, 2vw, 0.85rem); line-height: 1.1; }
  .toast button { min-width: 44px; min-height: 44px; }
}

/* In the narrowest of those, the row only fits with smaller buttons, and the bowl is nearer the figures. */
@media (min-width: 500px) and (max-width: 559px) and (orientation: landscape) {
  .figures { width: 6rem; padding-inline: 0.3rem; font-size: 0.65rem; }
  .sugar { width: 30px; border-width: 2px; }
}
