.spools { display: grid; grid-template-columns: repeat(3, 1fr); gap: 6px; padding: 0; border: 0 }
.spools legend { margin-bottom: 0; font: 600 1.1rem var(--font-heading) }

/* The descriptions lie on top of each other, so the longest sets the height whichever one shows. */
.spools p { grid-area: 2 / 1 / auto / -1; margin: 0; font-size: 0.9rem; line-height: 1.35; color: var(--muted-foreground) }
.spools p:not(.chosen) { visibility: hidden }

.spools label {
  position: relative;
  display: flex;
  gap: 8px;
  align-items: center;
  justify-content: center;
  padding: 7px 4px;
  border: 1px solid var(--rule);
  border-radius: var(--radius);
  background: var(--cream);
  cursor: pointer;
}

.spools label:has(:checked) { border-color: var(--primary); box-shadow: 0 0 0 1.5px var(--primary); font-weight: 700 }
.spools label:has(:focus-visible) { outline: 2px solid var(--ring); outline-offset: 3px }
.spools input { position: absolute; inset: 0; width: 100%; height: 100%; margin: 0; opacity: 0; cursor: inherit }

.spool {
  width: 20px;
  height: 26px;
  border-block: 4px solid #8a5a32;
  border-radius: 3px;
  background: repeating-linear-gradient(172deg, var(--thread) 0 3px, #aaa7a0 3px 4px) center / 15px 100% no-repeat;
}

header { display: flex; align-items: baseline; justify-content: space-between; margin-bottom: -8px }
header h2 { font: 600 1.1rem var(--font-heading); letter-spacing: 0 }
header small { color: var(--muted-foreground) }

.seams { display: grid; gap: 7px; margin: 0; padding: 0; list-style: none }
.seams li { display: grid; grid-template-columns: minmax(0, 1fr) auto; gap: 1px 10px; align-items: end; margin: 0 }
.seams li > div:first-child { display: flex; gap: 6px; align-items: baseline; justify-content: space-between; line-height: 1.3 }
.seams small { color: var(--muted-foreground); font-variant-numeric: tabular-nums }
.seams .torn small { color: #b3261e; font-weight: 600 }

/* A long count runs on above Resew, since a second line would move all the buttons below it. */
.seams strong, .seams small { white-space: nowrap }

.gauge { grid-column: 1; display: flex; gap: 3px; height: 28px; padding: 3px; border-radius: 5px; background: #2b2230 }
.gauge > span { flex: 1; display: flex; align-items: end; border-bottom: 2px solid var(--thread); background: #ffffff1a }
.gauge > span > span { width: 100%; background: var(--thread) }
.gauge > .full > span { background: #ff3d1f }
.gauge > .broken { align-items: center; justify-content: center; border-color: transparent; background: none }
.gauge > .broken > span { display: none }
.gauge > .broken::after { content: "×"; color: #ff8a75; font-size: 1.1rem }
.gauge > .marked { border-radius: 3px; outline: 3px solid var(--mark) }

/* Their colors are all that they have to say, so a high-contrast theme mustn't take those away. */
.gauge, .spool { forced-color-adjust: none }

/* As a replay's controls come and go above it, the browser holds the workbench still by whatever is
   at the top of the window. A bar won't do for that, since it changes height at the same moment. */
.gauge { overflow-anchor: none }

/* Mend takes the room that's left, whatever it says, so no button moves out from under a finger. */
.repairs { display: grid; grid-template-columns: minmax(0, 1fr) auto auto; gap: 8px }
.repairs .primary { padding-inline: 4px; white-space: nowrap }

/* Where that might be too little for its longest label, it has a row to itself. */
@container (max-width: 40ch) {
  .repairs { grid-template-columns: repeat(2, minmax(0, 1fr)) }
  .repairs .primary { grid-column: span 2 }
}
