.nothing { padding-block: 12px; font: italic 1rem var(--font-heading); color: var(--muted-foreground) }

ol { margin: 0; padding: 0; list-style: none }
li { display: flex; gap: 10px; margin: 0; padding: 5px 0; border-bottom: 1px dashed var(--rule); font-size: 0.93rem }
.incidents strong { flex: 0 0 5.6rem }
