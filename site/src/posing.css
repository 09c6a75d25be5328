.posing { display: grid; gap: 8px; padding: 10px 16px; container-type: inline-size }

/* The roomy layout has no gap between its rows, since the replay's is often empty. */
@media (width > 52rem) and (height > 32rem) {
  .posing { grid-area: posing; margin-top: var(--gutter) }
}

.routines { display: grid; grid-template-columns: repeat(auto-fit, minmax(9.5rem, 1fr)); gap: 8px }
.routines button { font: 600 1.05rem var(--font-heading); white-space: nowrap }

@media (width <= 52rem) {
  .posing { padding: 10px }
  .routines button { padding-inline: 4px }
}

.sliders { display: flex; gap: 8px 20px; align-items: center }
.sliders :global(label) { flex: 1; display: flex; gap: 8px; align-items: center; min-width: 0 }
.sliders :global(input) { flex: 1; min-width: 0 }

/* Where there's little width, each slider goes below its name. */
@container (max-width: 40rem) {
  .sliders { gap: 10px; align-items: end }
  .sliders :global(label) { flex-direction: column; gap: 0; align-items: stretch; text-align: center }
  .sliders :global(input) { flex: none; width: 100% }
}
