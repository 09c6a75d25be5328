@import "stet/look";

@palette { color: #8e2f4f; gray: warm }

:root {
  --font-heading: "Iowan Old Style", "Palatino Linotype", Palatino, Georgia, "Liberation Serif", serif;
  --font-size: 15px;
  --radius: 8px;
  --paper: #f8efdc;
  --rule: #dccba8;
}

body { background: #23141c }

main {
  display: grid;
  grid-template: "stage side" minmax(20rem, 1fr) "replay side" auto "posing side" auto / minmax(0, 1fr) 24rem;
  gap: 0 10px;
  height: 100dvh;
  min-height: 34rem;
  padding: 10px;
  background: none;
}

/* A replay's controls take their room from the stage. */
main:has(.replay) { grid-template-rows: minmax(12rem, 1fr) auto auto }

main button:not(.primary, [role=tab], .toast *) { background: #fffaf0; border: 1px solid var(--rule) }
main button:not(.primary, [role=tab], .toast *):hover:enabled { border-color: var(--primary) }
main button[type][aria-pressed=true] { background: var(--primary); color: var(--primary-foreground) }

.stage { grid-area: stage; position: relative; overflow: hidden; border-radius: var(--radius) }
.stage canvas { position: absolute; inset: 0; width: 100%; height: 100%; max-width: none }
#gentleman { touch-action: none; user-select: none; -webkit-user-select: none }
#gentleman.can-grab { cursor: grab }
#gentleman.grabbing { cursor: grabbing }
#gentleman.sewing { cursor: none }

.tools { position: absolute; inset: auto auto 10px 10px; display: flex; gap: 4px }
.extras { position: absolute; inset: auto 10px 10px auto; display: flex; gap: 4px; align-items: end }

.caption {
  position: absolute;
  inset: 3px 10px auto;
  width: fit-content;
  margin-inline: auto;
  padding: 2px 14px;
  border-radius: 1rem;
  background: #23141c;
  color: #fffaf0;
  font: italic 1.05rem var(--font-heading);
  pointer-events: none;
}

.replay-sign {
  position: absolute;
  inset: 8px auto auto 8px;
  padding: 2px 12px;
  border: 2px solid #ffd84d;
  border-radius: 1rem;
  background: #23141c;
  color: #ffd84d;
  font: italic 700 1.2rem var(--font-heading);
  pointer-events: none;
}

.replay, .posing, aside { background: var(--paper); border-radius: var(--radius) }
.replay { grid-area: replay; display: grid; gap: 6px; margin-top: 10px; padding: 8px 16px }
.replay p { min-height: 1lh; margin: 0; text-align: center; text-wrap: balance; font: 600 1.1rem/1.25 var(--font-heading) }
.replay > div { display: flex; flex-wrap: wrap; gap: 6px; justify-content: center }
#play { min-width: 6.2em }

.posing { grid-area: posing; display: grid; gap: 8px; margin-top: 10px; padding: 10px 16px; container-type: inline-size }
.routines { display: grid; grid-template-columns: repeat(auto-fit, minmax(9.5rem, 1fr)); gap: 8px }
.routines button { font: 600 1.05rem var(--font-heading); white-space: nowrap }
.sliders { display: flex; gap: 8px 20px; align-items: center }
.sliders label { flex: 1; display: flex; gap: 8px; align-items: center; min-width: 0 }
.sliders input { flex: 1; min-width: 0 }

@container (max-width: 40rem) {
  .sliders { gap: 10px; align-items: end }
  .sliders label { flex-direction: column; gap: 0; align-items: stretch; text-align: center }
  .sliders input { flex: none; width: 100% }
}

aside { grid-area: side; display: flex; flex-direction: column; gap: 12px; padding: 16px; overflow-y: auto; container-type: inline-size }
hgroup { text-align: center }
hgroup h1 { font-size: 2.1rem; line-height: 1.1; color: var(--primary-text) }
hgroup p { font: italic 1rem var(--font-heading) }

/* Notices hang in the stage's top right corner, clear of the ledger and the Replay sign. */
.toasts { --toasts-inset: 10px calc(24rem + 26px) auto auto; width: auto; max-width: calc(100% - 7.5rem) }
.toast { padding-block: 6px; background: #1e7040; color: #fffaf0; font: 600 1.1rem var(--font-heading) }
.toast button { color: inherit }

/* On a phone the stage stays in view, and the controls scroll under it. */
@media (max-width: 52rem) {
  html { --stage-height: min(54dvh, 112vw); scroll-padding-top: 56dvh }
  html:has(.replay) { scroll-padding-top: calc(var(--stage-height) + 8.5rem) }
  main { display: flex; flex-direction: column; gap: 6px; height: auto; padding: 0 6px 6px }

  .stage {
    position: sticky;
    top: 0;
    z-index: 1;
    height: var(--stage-height);
    margin-inline: -6px;
    border-radius: 0;
    box-shadow: 0 6px #23141c;
  }

  .replay { top: calc(var(--stage-height) + 6px) }
  .posing { margin: 0; padding: 10px }

  /* The list has a height of its own in its style attribute, which would let it hang below the stage. */
  .toasts { --toasts-inset: 0 6px auto auto; max-height: var(--stage-height) !important; overflow-y: auto }
  .toast { font-size: 1rem }
  .routines button { padding-inline: 4px }
  .tools { flex-direction: column; inset: auto auto 6px 6px }
  .extras { flex-direction: column; inset: auto 6px 6px auto }
  aside { overflow: visible }
}

/* A phone on its side has no height to spare, so the controls go beside the stage if both fit. */
@media (max-height: 32rem) and (min-width: 35rem) {
  html { scroll-padding-top: 0 }
  html:has(.replay) { --below-sign: 2.8rem; scroll-padding-top: 8.5rem }

  main {
    display: flex;
    flex-direction: column;
    gap: 6px;
    width: calc(23rem + 12px);
    height: auto;
    margin-left: auto;
    padding: 6px;
  }

  .stage { position: fixed; inset: 6px calc(23rem + 12px) 6px 6px; height: auto; margin: 0 }
  .replay { top: 6px }
  .posing { margin: 0 }

  .toasts {
    --toasts-inset: var(--below-sign, 4px) calc(23rem + 18px) auto auto;
    max-width: calc(100% - 23rem - 30px);
    max-height: calc(100dvh - 2.8rem - 12px) !important;
    overflow-y: auto;
  }
}

/* Where there's little width, the caption has two lines to itself, and the buttons take two rows. */
@media (max-width: 66rem), (max-height: 32rem) {
  .replay { gap: 4px; padding: 4px 6px 6px }
  .replay p { min-height: 2lh; align-content: center; font-size: 1rem }
  .replay > div { display: grid; grid-template-columns: repeat(3, auto); gap: 4px; justify-content: stretch }
  .replay .primary { grid-column: span 2 }
  .replay button { padding-inline: 4px }
}

/* On a phone, either way up, a replay's controls stay in view. */
@media (max-width: 52rem), (max-height: 32rem) {
  .replay { position: sticky; z-index: 1; margin: 0; box-shadow: 0 0 0 6px #23141c }

  /* They're in view already, so giving one the focus needn't scroll the page. */
  .stage button, .replay button { scroll-margin-top: -100dvh }
}

/* In a window this small they would hide everything else, so they scroll with it. */
@media (height < 22rem) and (width < 35rem) {
  html:has(.replay) { scroll-padding-top: 56dvh }
  .replay { position: static }
  .replay button { scroll-margin-top: 0 }
}
