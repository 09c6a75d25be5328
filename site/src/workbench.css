.spools { display: grid; grid-template-columns: repeat(3, 1fr); gap: 6px; padding: 0; border: 0 }
.spools legend { margin-bottom: 0; font: 600 1.1rem var(--font-heading) }
.spools p { grid-column: 1 / -1; font-size: 0.9rem; line-height: 1.35; color: var(--muted-foreground) }

.spools label {
  position: relative;
  display: flex;
  gap: 8px;
  align-items: center;
  justify-content: center;
  padding: 7px 4px;
  border: 1px solid var(--rule);
  border-radius: var(--radius);
  background: #fffaf0;
  cursor: pointer;
}

.spools label:has(:checked) { border-color: var(--primary); box-shadow: 0 0 0 1.5px var(--primary); font-weight: 700 }
.spools label:has(:focus-visible) { outline: 2px solid var(--ring); outline-offset: 3px }
.spools input { position: absolute; inset: 0; width: 100%; height: 100%; margin: 0; opacity: 0; cursor: inherit }

.spool {
  width: 20px;
  height: 26px;
  border-block: 4px solid #8a5a32;
  border-radius: 3px;
  background: repeating-linear-gradient(172deg, var(--thread) 0 3px, #0005 3px 4px) center / 15px 100% no-repeat;
}

header { display: flex; align-items: baseline; justify-content: space-between; margin-bottom: -8px }
header h2 { font: 600 1.1rem var(--font-heading); letter-spacing: 0 }
header small { color: var(--muted-foreground) }

.seams { display: grid; gap: 7px; margin: 0; padding: 0; list-style: none }
.seams li { display: grid; grid-template-columns: minmax(0, 1fr) auto; gap: 1px 10px; align-items: end; margin: 0 }
.seams li > div:first-child { display: flex; align-items: baseline; justify-content: space-between; line-height: 1.3 }
.seams small { color: var(--muted-foreground); font-variant-numeric: tabular-nums }
.seams .torn small { color: #b3261e; font-weight: 600 }

.gauge { grid-column: 1; display: flex; gap: 3px; height: 28px; padding: 3px; border-radius: 5px; background: #2b2230 }
.gauge > span { flex: 1; display: flex; align-items: end; border-bottom: 2px solid var(--thread); background: #ffffff1a }
.gauge > span > span { width: 100%; background: var(--thread) }
.gauge > .full > span { background: #ff3d1f }
.gauge > .broken { align-items: center; justify-content: center; border-color: transparent; background: none }
.gauge > .broken > span { display: none }
.gauge > .broken::after { content: "×"; color: #ff8a75; font-size: 1.1rem }
.gauge > .marked { border-radius: 3px; outline: 3px solid var(--mark) }

.repairs { display: flex; flex-wrap: wrap; gap: 8px }
.repairs .primary { flex: 1 }

/* On a narrow phone Mend has a row to itself, so that Undo doesn't move as Mend's label changes. */
@media (max-width: 24rem) {
  .repairs button { flex: 1 }
  .repairs .primary { flex-basis: 100% }
}
