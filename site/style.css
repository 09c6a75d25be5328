/* The page's colors, its frame and its notices. Each view's own rules are beside it in src/. */
@import "stet/look";

@palette { color: #8e2f4f; gray: warm }

:root {
  --font-heading: "Iowan Old Style", "Palatino Linotype", Palatino, Georgia, "Liberation Serif", serif;
  --font-size: 15px;
  --radius: 8px;
  --paper: #f8efdc;
  --cream: #fffaf0;
  --rule: #dccba8;
  --backdrop: #23141c;

  /* What the side panel takes from the window's width, with a gutter on each side of it. */
  --beside-stage: calc(var(--side-width) + 2 * var(--gutter));

  /* The corner of the stage that the Replay sign needs. */
  --sign-width: 7.5rem;
  --sign-height: 2.8rem;
}

body { background: var(--backdrop) }
main { display: flex; flex-direction: column; gap: var(--gutter); min-height: 34rem; padding: var(--gutter); background: none }

/* There are three layouts, and every window gets just one. The other sheets call them by these
   names. --stage-above is how much of the window's top is covered by a stage that stays in view. */

/* Roomy: the stage has its controls below it, and the side panel beside them. */
@media (width > 52rem) and (height > 32rem) {
  :root { --gutter: 10px; --side-width: 24rem }

  main {
    display: grid;
    grid-template: "stage side" minmax(20rem, 1fr) "replay side" auto "posing side" auto / minmax(0, 1fr) var(--side-width);
    gap: 0 var(--gutter);
    height: 100dvh;
  }
}

/* Upright, as on a phone: the stage stays at the top, and all else scrolls under it. */
@media (width <= 52rem) and (height > 32rem), (width < 35rem) {
  :root { --gutter: 6px; --beside-stage: 0px; --stage-above: min(54dvh, 112vw) }
  main { padding-top: 0 }

  /* Whatever gets the focus is scrolled a little clear of the stage at its tallest. */
  html { scroll-padding-top: 56dvh }
}

/* Sideways, as on a phone that's turned: there's no height to spare, so all else scrolls beside the stage. */
@media (width >= 35rem) and (height <= 32rem) {
  :root { --gutter: 6px; --side-width: 23rem; --stage-above: 0px }
  main { width: var(--beside-stage); margin-left: auto }
  html { scroll-padding-top: 0 }
  html:has(.replay) { --below-sign: var(--sign-height) }
}

main button:not(.primary, [role=tab], .toast *) { background: var(--cream); border: 1px solid var(--rule) }
main button:not(.primary, [role=tab], .toast *):hover:enabled { border-color: var(--primary) }
main button[type][aria-pressed=true] { background: var(--primary); color: var(--primary-foreground) }

.replay, .posing, aside { background: var(--paper); border-radius: var(--radius) }

aside { grid-area: side; display: flex; flex-direction: column; gap: 12px; padding: 16px; container-type: inline-size }
hgroup { text-align: center }
hgroup h1 { font-size: 2.1rem; line-height: 1.1; color: var(--primary-text) }
hgroup p { font: italic 1rem var(--font-heading) }

@media (width > 52rem) {
  aside { overflow-y: auto }
}

/* Notices hang in the stage's top right corner, clear of the ledger and the Replay sign. The list
   has a height of its own in its style attribute, so a limit on that has to be important. */
.toasts {
  --from-top: var(--gutter);
  --from-side: 6px;
  --toasts-inset: var(--from-top) calc(var(--beside-stage) + var(--from-side)) auto auto;
  width: auto;
  max-width: calc(100% - var(--sign-width));

  /* Upright, they mustn't hang below the stage. */
  @media (width <= 52rem) and (height > 32rem), (width < 35rem) {
    --from-top: 0px;
    max-height: var(--stage-above) !important;
    overflow-y: auto;
  }

  /* Sideways, they may need all of the stage's width, and so go below the sign while it shows. */
  @media (width >= 35rem) and (height <= 32rem) {
    --from-top: var(--below-sign, 4px);
    max-width: calc(100% - var(--beside-stage) - var(--gutter) - 2 * var(--from-side));
    max-height: calc(100dvh - var(--sign-height) - 2 * var(--gutter)) !important;
    overflow-y: auto;
  }
}

.toast { padding-block: 6px; background: #1e7040; color: var(--cream); font: 600 1.1rem var(--font-heading) }
.toast button { color: inherit }

@media (width <= 52rem) {
  .toast { font-size: 1rem }
}
