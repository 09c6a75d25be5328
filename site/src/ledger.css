.nothing { padding-block: 12px; font: italic 1rem var(--font-heading); color: var(--muted-foreground) }

ol { margin: 0; padding: 0; list-style: none }
li { display: flex; gap: 10px; margin: 0; padding: 5px 0; border-bottom: 1px dashed var(--rule); font-size: 0.93rem }
.incidents li { align-items: center }
.incidents p { flex: 1; display: flex; gap: 10px; margin: 0; line-height: 1.25 }
.incidents strong { flex: 0 0 5.6rem }

section { flex: 1; display: flex; flex-direction: column; min-height: 10rem }
.sheet { flex: 1 1 0; margin: 0; padding: 2px 0 0; overflow-y: auto; position: relative }

.dares li { align-items: center; line-height: 1.25 }
.dares li > :global(svg) { flex: none; color: #a08d68 }
.dares small { display: block; color: var(--muted-foreground) }
.dares .won > :global(svg), .dares .won strong { color: #1e7040 }

/* Where the whole page scrolls, the list doesn't need to. */
@media (max-width: 52rem), (max-height: 46rem) {
  section, .sheet { flex: none }
}
