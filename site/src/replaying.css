/* A replay's controls come next after the stage. In the roomy layout, they take their room from it. */
@media (width > 52rem) and (height > 32rem) {
  .replay { grid-area: replay; margin-top: var(--gutter) }
  :global(main:has(.replay)) { grid-template-rows: minmax(12rem, 1fr) auto auto }
}

/* Upright or sideways, they're first in the column that scrolls. */
@media (width <= 52rem), (height <= 32rem) {
  .replay { z-index: 1; box-shadow: 0 0 0 var(--gutter) var(--backdrop) }

  /* They stay in view there, unless the window is so small that they would hide everything else. */
  @media (width >= 35rem), (height >= 22rem) {
    .replay { position: sticky; top: calc(var(--stage-above) + var(--gutter)) }

    /* Giving one of them the focus needn't scroll the page. Anything else is scrolled clear of them,
       and they're about 8.5rem high with their gutters. */
    .replay button { scroll-margin-top: -100dvh }
    :global(html:has(.replay)) { scroll-padding-top: calc(var(--stage-above) + 8.5rem) }
  }
}

/* The rest is how they look, wherever they are. */
.replay { display: grid; gap: 6px; padding: 8px 16px }
.replay p { min-height: 1lh; margin: 0; text-align: center; text-wrap: balance; font: 600 1.1rem/1.25 var(--font-heading) }
.replay > div { display: flex; flex-wrap: wrap; gap: 6px; justify-content: center }
#play { min-width: 6.2em }

/* Where there's little width, the caption has two lines to itself, and the buttons take two rows. */
@media (width <= 66rem), (height <= 32rem) {
  .replay { gap: 4px; padding: 4px 6px 6px }
  .replay p { min-height: 2lh; align-content: center; font-size: 1rem }
  .replay > div { display: grid; grid-template-columns: repeat(3, auto); gap: 4px; justify-content: stretch }
  .replay .primary { grid-column: span 2 }
  .replay button { padding-inline: 4px }
}
