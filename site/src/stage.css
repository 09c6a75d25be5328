.stage { grid-area: stage; position: relative; overflow: hidden; border-radius: var(--radius) }

/* Upright, it reaches to the window's edges. */
@media (width <= 52rem) and (height > 32rem), (width < 35rem) {
  .stage { position: sticky; top: 0; height: var(--stage-above); margin-inline: calc(-1 * var(--gutter)) }
}

/* Sideways, it has all that the side panel leaves. */
@media (width >= 35rem) and (height <= 32rem) {
  .stage { position: fixed; inset: var(--gutter); right: var(--beside-stage) }
}

/* In both of those it's always in view, so giving its buttons the focus needn't scroll the page. */
@media (width <= 52rem), (height <= 32rem) {
  .stage :global(button) { scroll-margin-top: -100dvh }
}

canvas { position: absolute; inset: 0; width: 100%; height: 100%; max-width: none }
#gentleman { touch-action: none; user-select: none; -webkit-user-select: none }
#gentleman.can-grab { cursor: grab }
#gentleman.grabbing { cursor: grabbing }
#gentleman.sewing { cursor: none }

.tools { position: absolute; inset: auto auto 10px 10px; display: flex; gap: 4px }
.extras { position: absolute; inset: auto 10px 10px auto; display: flex; gap: 4px; align-items: end }

/* In a narrow window it has square corners and a gutter that hides what scrolls under it, and its
   buttons are stacked to leave him room. */
@media (width <= 52rem) {
  .stage { z-index: 1; border-radius: 0; box-shadow: 0 var(--gutter) var(--backdrop) }
  .tools { flex-direction: column; inset: auto auto 6px 6px }
  .extras { flex-direction: column; inset: auto 6px 6px auto }
}

.caption {
  position: absolute;
  inset: 3px 10px auto;
  width: fit-content;
  margin-inline: auto;
  padding: 2px 14px;
  border-radius: 1rem;
  background: var(--backdrop);
  color: var(--cream);
  font: italic 1.05rem var(--font-heading);
  pointer-events: none;
}

/* The notices leave room for this, by --sign-width and --sign-height in style.css. */
.replay-sign {
  position: absolute;
  inset: 8px auto auto 8px;
  padding: 2px 12px;
  border: 2px solid #ffd84d;
  border-radius: 1rem;
  background: var(--backdrop);
  color: #ffd84d;
  font: italic 700 1.2rem var(--font-heading);
  pointer-events: none;
}
