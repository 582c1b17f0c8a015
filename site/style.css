@import "stet/look";
@palette { color: #f0569a }

:root {
  --radius: 0.8rem;
  --font-heading: Georgia, serif;
  --panel: rgb(24 12 36 / 0.84);
  --cream: #fff0dc;
  --gold: #e8b964;

  /* The card hangs left of the customer, who begins 30vh left of the middle of a wide window. */
  --card-width: clamp(9.4rem, 50vw - 33vh, 17rem);
}

html, body { margin: 0; height: 100%; overflow: hidden; background: #180c24; }
canvas { position: fixed; inset: 0; width: 100%; height: 100%; touch-action: none; cursor: pointer; }
canvas.tearing { cursor: grab; }
canvas:focus-visible { outline: 2px solid var(--gold); outline-offset: -2px; }
.no-gpu { position: fixed; inset: 40% 1rem auto; text-align: center; }

.sign {
  position: fixed; top: 0.5rem; left: 50%; translate: -50%; margin: 0; padding: 0.15em 1em 0.2em;
  border: 2px solid var(--gold); border-radius: 2em; background: #2a1038; box-shadow: 0 3px 10px #0008;
  color: var(--cream); font: italic 600 clamp(0.9rem, 3.1vmin, 2rem)/1.3 var(--font-heading);
  white-space: nowrap; pointer-events: none; user-select: none;
}

/* Only the dock takes the pointer, so the stick can be moved behind the rest. */
.controls {
  position: fixed; inset: auto 0.75rem 0.6rem;
  display: grid; justify-items: center; gap: 0.35rem;
  color: var(--cream); pointer-events: none; user-select: none;
}

.advice {
  margin: 0; padding: 0.15rem 0.9rem; border-radius: 1rem; background: var(--panel);
  font: italic 0.95rem/1.4 var(--font-heading); text-align: center;
}

.dock {
  display: flex; flex-wrap: wrap; align-items: center; justify-content: center; gap: 0.4rem 1.3rem;
  padding: 0.4rem 0.9rem; border: 1px solid rgb(232 185 100 / 0.45); border-radius: 1.6rem;
  background: var(--panel); pointer-events: auto;
}

.sugars, .heat, .actions { display: flex; align-items: center; gap: 0.4rem; }
.icons { display: flex; }
.icons .icon { padding: 0; }

.sugar {
  width: 2rem; height: 2rem; border-radius: 50%; transition: scale 0.12s;
  background: radial-gradient(circle at 35% 30%, #fff9, transparent 45%), var(--sugar);
}
.sugar:hover { scale: 1.15; }

/* These must match the colors in flavor.stet, which the picture uses. */
.cherry { --sugar: #ff7fb5; }
.lemon { --sugar: #ffe577; }
.mint { --sugar: #86f0c0; }
.blueberry { --sugar: #78c4ff; }
.grape { --sugar: #bd92ff; }

/* The track is gold over the range that makes good threads. By heat.stet it runs from 140 to 220 °C,
   so 172 and 192 are at 40% and 65%. The colors blend for 2% on each side of those. */
.heat input {
  appearance: none; width: 8rem; height: 2rem; min-height: 0; padding: 0;
  background: linear-gradient(90deg, #4d6fb8, #6f86b8 38%, var(--gold) 42% 63%, #d8562f 67%, #c0182c)
    center / 100% 0.45rem no-repeat;
}
.heat input::-webkit-slider-runnable-track { height: 1.1rem; background: none; }
.heat input::-moz-range-track, .heat input::-moz-range-progress { background: none; }
.heat input::-webkit-slider-thumb {
  appearance: none; width: 1.1rem; height: 1.1rem; margin: 0; border: 2px solid #180c24;
  border-radius: 50%; border-image: none; background: var(--cream); box-shadow: none; clip-path: none;
}
.heat input::-moz-range-thumb { border: 2px solid #180c24; background: var(--cream); }
.actions button:not(.ghost, .primary) { background: #4a2560; }
.actions .ghost { color: var(--cream); }
.heat span { min-width: 3.2em; white-space: nowrap; }

.figures {
  display: grid; margin: 0; padding: 0.5rem 0.75rem; border-radius: var(--radius); background: var(--panel);
}
.figures div { display: flex; justify-content: space-between; }
.figures dt, .figures dd { margin: 0; color: inherit; font: inherit; font-variant-numeric: tabular-nums; }
.figures div:last-child { margin-top: 0.2rem; padding-top: 0.2rem; border-top: 1px solid; color: var(--gold); }

.order {
  --picture-width: 3.6em; --headline-size: 1.1em;
  position: fixed; top: 0.5rem; left: 0.5rem; box-sizing: border-box;
  display: grid; grid-template-columns: auto 1fr; align-items: center; gap: 0.3em 0;
  width: var(--card-width); padding: 0.5em 0.7em;
  border: 1px solid var(--gold); border-radius: 0.7em; background: rgb(24 12 36 / 0.92); color: var(--cream);
  font-size: clamp(0.6875rem, min(3.2vh, 1.6vw, var(--card-width) / 15), 0.9rem); line-height: 1.2;
  pointer-events: none; user-select: none;
}
.order > * { grid-column: 1 / -1; margin: 0; }
.order .pair { display: flex; justify-content: space-between; white-space: nowrap; }
.order .customer, .order .till, .order .best { color: var(--gold); }
.order .headline { font: italic 600 var(--headline-size)/1.1 var(--font-heading); }
.order .cut { grid-column: 1; width: var(--picture-width); margin-right: 0.4em; }
.order .cut + .headline { grid-column: 2; }
.cut path { fill: var(--sugar); }
.cut .swirls { fill: none; stroke: var(--sugar); stroke-width: 3.6; stroke-linecap: round; }
.cut .cone { fill: var(--cream); }
.points { display: flex; flex-wrap: wrap; gap: 0 0.35em; max-width: 16em; padding: 0; list-style: none; }
.points li { display: flex; align-items: center; margin: 0; color: #c3aed2; }
.points .met { color: #9df5cd; }
.points svg { width: 1em; height: 1em; stroke-width: 3; }
.order button { min-height: 44px; padding-block: 0; font-size: 1.1em; pointer-events: auto; }

.toasts { --toasts-inset: 0.6rem 0.75rem auto auto; font-family: var(--font-heading); }
.toast, dialog { border-color: var(--gold); background: #2a1038; color: var(--cream); }
.toast button { min-width: 28px; min-height: 28px; }

/* Layouts

   A window gets just one of Desktop, Sideways and Narrow. A nested block only applies to windows
   that the block round it applies to. Here is a window that gets each.

   Desktop         1280 by 760
   Sideways        1024 by 768
     Low            800 by 370
       Tight        540 by 320
   Narrow
     Upright        390 by 800
       Short        390 by 700
         Square     800 by 850
         Squat      375 by 600
     Tiny           480 by 320
     Cornered       375 by 520, and every Tiny window
     Slim           360 by 800

   Each limit on an upright window's height is twice what one half of it has to hold: some of the
   picture, in vw, and then words or controls, in px. By `camera_for` in paint.stet, such a window is
   126 cm wide, so a centimeter is 0.8vw. The bowl's opening ends 28vw below the middle, the customer's
   hair 38vw above it, and a top hat 41vw above it. The px were fitted by trying sizes, and
   layout.tests checks the result. */

/* Desktop: from this width, the figures fit beside the dock. */
@media (width > 1150px) {
  .figures { position: absolute; left: 0; bottom: 0; width: 9rem; font-size: 0.8rem; }
}

/* Sideways and Narrow share these. A stack of verdicts would cover the figures or the card, so only
   the newest shows. */
@media (width <= 1150px) {
  .figures { font-size: 0.7rem; }
  .toast { align-items: center; margin: 0; padding-block: 0.2rem; font-size: 0.85rem; line-height: 1.25; }
  .toast ~ .toast { display: none; }
  .actions > button { padding-inline: 0.5rem; }
}

/* Sideways: the card hangs on the left, and the figures are on the right, under the verdict. Any
   narrower, and the card would have no room left of the customer. */
@media (499px < width <= 1150px) and (orientation: landscape) {
  .figures { position: fixed; inset: 5.5rem 0.5rem auto auto; width: 8rem; }

  /* Low: there's just room for one row of controls under the bowl, so the words go up on the awning.
     That's so up to 480px high. Under 840px wide a touch screen's dock may take two rows, which need 660px. */
  @media (width >= 500px) and (height <= 480px), (500px <= width <= 839px) and (height <= 660px) {
    .order {
      --picture-width: 2.9em; --headline-size: 1em;
      top: 0.15rem; left: 0.25rem; gap: 0.1em 0; padding: 0.25em 0.4em;
    }
    .order button { min-height: 36px; }
    .sign {
      top: 0.2rem; left: calc(var(--card-width) + 0.5rem); translate: none;
      padding-inline: 0.6em; font-size: 0.9rem;
    }
    .figures { top: 3.3rem; right: 0.25rem; width: 7.2rem; padding: 0.3rem 0.5rem; line-height: 1.2; }
    .advice {
      position: fixed; inset: 0.25rem 0.25rem auto calc(var(--card-width) + 9.6rem); width: fit-content;
      margin-inline: auto; padding-inline: 0.5rem; font-size: clamp(0.75rem, 2vw, 0.85rem); line-height: 1.15;
    }

    /* A finger needs 44px. The colors and the icons get that from 640px wide, and shrink below it. */
    .controls { inset: auto 0.25rem 0.25rem; grid-template-columns: 100%; }
    .dock { flex-wrap: nowrap; gap: 0.4rem; max-width: 100%; padding: 0.15rem 0.4rem; }
    .sugars { gap: 0; }
    .sugar {
      width: min(44px, 20vw - 80px); height: auto; aspect-ratio: 1;
      border: 5px solid transparent; background-clip: padding-box;
    }
    .actions { gap: 0.2rem; }
    .actions button { min-width: 44px; min-height: 44px; font-size: 0.85rem; white-space: nowrap; }
    .actions > button { padding-inline: 0.4rem; }
    .icons .icon { width: min(44px, 10vw - 20px); min-width: 0; }

    /* The heat takes whatever width is left, with its degrees over the track. */
    .heat { position: relative; width: 10rem; min-width: 0; }
    .heat svg { display: none; }
    .heat input { width: 100%; height: 44px; padding-top: 14px; background-origin: content-box; }
    .heat span { position: absolute; inset: 0 0 auto; font-size: 0.75rem; text-align: center; pointer-events: none; }

    /* A verdict takes the sign's place. It keeps right of the customer, and above the figures. */
    main:has(.toast) .sign { opacity: 0; }
    .toasts { --toasts-inset: 0.2rem 0.25rem auto auto; width: min(50vw + 12vh, 24rem); }
    .toast { gap: 0; padding: 0 0 0 0.6rem; font-size: clamp(0.75rem, 2vw, 0.85rem); line-height: 1.1; }
    .toast button { min-width: 44px; min-height: 44px; }

    /* Tight: the colors would shrink to under 32px, so they stop at 30. The bowl is nearer the figures. */
    @media (width <= 559px) {
      .figures { width: 6rem; padding-inline: 0.3rem; font-size: 0.65rem; }
      .sugar { width: 30px; border-width: 2px; }
    }
  }
}

/* Narrow: the card is a low strip, with the picture beside its first two lines. */
@media (width <= 1150px) and (orientation: portrait), (width <= 499px) {
  .order { --headline-size: 1em; }
  .order .cut { grid-row: 1 / 3; }
  .order:has(.cut) .pair:first-child { grid-column: 2; }

  /* Upright: the figures are in a row above the dock, and the card is over the customer. It's 5.8em
     high, and stays 4.6rem down, to keep clear of the sign and a verdict. */
  @media (orientation: portrait) {
    .figures { grid-auto-flow: column; gap: 0.7rem; padding-block: 0.3rem; }
    .figures div { flex-direction: column; text-align: center; white-space: nowrap; }
    .figures div:last-child { margin: 0; padding: 0 0 0 0.6rem; border-top: 0; border-left: 1px solid; }
    .dock { column-gap: 0.7rem; }
    .actions { gap: 0.2rem; }
    .advice { font-size: 0.85rem; }
    .sugar { width: 1.8rem; height: 1.8rem; }
    .heat input { width: 4.5rem; }
    .toasts { --toasts-inset: 3.5rem 0.75rem auto auto; }

    .order {
      --picture-width: 2.2em;
      inset: max(4.6rem, 50vh - 41vw - 5.8em) 0 auto; gap: 0.1em 0; width: min(100vw - 1rem, 27em);
      margin-inline: auto; padding: 0.25em 0.5em; font-size: clamp(0.75rem, min(3.4vw, 2vh), 1rem);
    }
    .points { justify-content: space-between; max-width: none; }
    .order:has(button) { grid-template-columns: 1fr auto; }
    .order:has(button) p { grid-column: 1; }
    .order button { grid-area: 1 / 2 / 3; }

    /* Short: the sign, a verdict and the card need 225px above the hat, so the verdict goes over the sign. */
    @media (height <= calc(2 * (225px + 41vw))) {
      .toasts { --toasts-inset: 0.4rem 0.5rem auto auto; width: calc(100vw - 1rem); }

      /* Square: the card ends about 162px down, which would be on the customer's hair, so it goes to
         their right. It has room there from 560px wide. */
      @media (width >= 560px) and (height <= calc(2 * (162.5px + 38vw))) {
        .order { inset: max(3.8rem, 7vw) 0.5rem auto auto; width: min(54vw, 27em); }
      }

      /* Squat: the advice, the figures and the dock may need 220px under the bowl, so the advice goes up
         under the sign. */
      @media (width <= 559px) and (height <= calc(2 * (220px + 28vw))) {
        .advice { position: fixed; inset: 2.4rem 0.5rem auto; width: fit-content; margin-inline: auto; line-height: 1.1; }
        .controls { bottom: 0.25rem; }
        .toast { min-height: 4rem; }
      }
    }
  }

  /* Tiny: the card takes the top right, so the figures go on the left. */
  @media (orientation: landscape) {
    .figures { position: fixed; inset: 2.3rem auto auto 0.25rem; width: 8rem; }
  }

  /* Cornered: with under 131px above the customer's hair, even the smallest card would reach their face,
     and there's no room to their right. So it takes the top right corner, and the rest keeps to its left
     or under it. This wins over Upright, Short and Squat. */
  @media (width <= 559px) and (height <= calc(2 * (131px + 38vw))) {
    .sign { top: 0.25rem; left: 0.25rem; translate: none; padding-inline: 0.5em; font-size: 0.7rem; }
    .order {
      --picture-width: 2.6em;
      inset: 0.15rem 0.25rem auto auto; gap: 0; width: max(12.1rem, 58vw); padding: 0.1em 0.4em;
      font-size: 0.6875rem;
    }
    .points { justify-content: start; max-width: 16em; }
    .toasts { --toasts-inset: 5.6rem 0.25rem auto auto; width: 58vw; }
    .toast { gap: 0; min-height: 0; padding-inline: 0.5rem 0; font-size: 0.7rem; line-height: 1.1; }

    @media (orientation: portrait) {
      .advice { inset: 1.75rem 62vw auto 0.25rem; padding-inline: 0.3rem; border-radius: 0.5rem; font-size: 0.7rem; }
    }
  }

  /* Slim: the dock would take three rows, so it's squeezed into two. The heat has what the colors and
     its degrees leave of the first, and the four icons share what the two buttons leave of the second. */
  @media (width <= 389px) {
    .controls { inset-inline: 0.25rem; }
    .dock { column-gap: 0.3rem; padding-inline: 0.25rem; }
    .sugars, .heat, .actions { gap: 0.2rem; }
    .heat input { width: min(4.5rem, 100vw - 260px); }
    .actions > button { font-size: 0.85rem; white-space: nowrap; }
    .icons .icon { width: min(44px, 25vw - 40px); min-width: 0; }
    .figures { column-gap: 0.3rem; padding-inline: 0.4rem; font-size: 0.65rem; }
  }
}
