@import "stet/look";

@palette { color: #8e2f4f; gray: warm }

:root {
  --font-heading: "Iowan Old Style", "Palatino Linotype", Palatino, Georgia, "Liberation Serif", serif;
  --font-size: 15px;
  --radius: 8px;
  --paper: #f8efdc;
  --rule: #dccba8;
}

body { background: #23141c }

main {
  display: grid;
  grid-template: "stage side" minmax(20rem, 1fr) "posing side" auto / minmax(0, 1fr) 24rem;
  gap: 10px;
  height: 100dvh;
  min-height: 34rem;
  padding: 10px;
  background: none;
}

button:not(.ghost, .primary, [role=tab]) { background: #fffaf0; border: 1px solid var(--rule) }
button:not(.ghost, .primary, [role=tab]):hover:enabled { border-color: var(--primary) }
main button[type][aria-pressed=true] { background: var(--primary); color: var(--primary-foreground) }

.stage { grid-area: stage; position: relative; overflow: hidden; border-radius: var(--radius) }
.stage canvas { position: absolute; inset: 0; width: 100%; height: 100%; max-width: none }
#gentleman { touch-action: none; user-select: none; -webkit-user-select: none }
#gentleman.can-grab { cursor: grab }
#gentleman.grabbing { cursor: grabbing }
#gentleman.sewing { cursor: none }

.tools { position: absolute; inset: auto auto 10px 10px; display: flex; gap: 4px }
.sound { position: absolute; inset: auto 10px 10px auto }

.caption {
  position: absolute;
  inset: 10px 10px auto;
  width: fit-content;
  margin-inline: auto;
  padding: 4px 14px;
  border-radius: 1rem;
  background: #23141c;
  color: #fffaf0;
  font: italic 1.05rem var(--font-heading);
  pointer-events: none;
}

.posing, aside { background: var(--paper); border-radius: var(--radius) }
.posing { grid-area: posing; display: grid; gap: 8px; padding: 10px 16px }
.routines { display: grid; grid-template-columns: repeat(auto-fit, minmax(9.5rem, 1fr)); gap: 8px }
.routines button { font: 600 1.05rem var(--font-heading); white-space: nowrap }
.sliders { display: flex; gap: 8px 20px; align-items: center }
.sliders label { flex: 1; display: flex; gap: 8px; align-items: center; min-width: 0 }
.sliders input { flex: 1; min-width: 0 }

aside { grid-area: side; display: flex; flex-direction: column; gap: 12px; padding: 16px; overflow-y: auto }
hgroup { text-align: center }
hgroup h1 { font-size: 2.1rem; line-height: 1.1; color: var(--primary-text) }
hgroup p { font: italic 1rem var(--font-heading) }

.toasts { --toasts-inset: 4.5rem auto auto 1.5rem }
