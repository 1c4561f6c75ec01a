.scroller { overflow-x: auto; border: 1px solid var(--border); border-radius: var(--radius); background: var(--card) }
.chart { --names: 8rem; min-width: 52rem; isolation: isolate }
.lanes { position: relative }
.axis, .lane { display: grid; grid-template-columns: var(--names) 1fr }
.lane { height: 3.75rem; grid-template-rows: 100%; border-top: 1px solid var(--border) }

.name {
  position: sticky;
  left: 0;
  z-index: 2;
  display: grid;
  align-content: center;
  padding-inline: 0.75rem;
  border-right: 1px solid var(--border);
  background: var(--card);
  color: inherit;
  text-decoration: none;
}

.name > * { overflow: hidden; text-overflow: ellipsis; white-space: nowrap }
.name small { color: var(--muted-foreground) }
.down .name, .down .name small { color: var(--lost) }

.hatch {
  position: absolute;
  inset: 0;
  background: repeating-linear-gradient(135deg, color-mix(in srgb, var(--lost) 10%, transparent) 0 6px, transparent 6px 12px);
}

.track { position: relative; overflow: hidden; background: linear-gradient(to left, var(--border) 1px, transparent 1px) 0 0 / calc(100% / 6) }
.axis { font-size: 0.75rem; color: var(--muted-foreground) }
.axis .track { display: grid; grid-template-columns: repeat(6, 1fr) }
.axis span { padding: 0.4rem }

.links { position: absolute; z-index: 1; left: var(--names); width: calc(100% - var(--names)); height: 100%; pointer-events: none }
.links path { fill: none; vector-effect: non-scaling-stroke }
.now { stroke: var(--foreground); stroke-width: 1.5 }
.tie { stroke: var(--backup); stroke-width: 1.5; stroke-dasharray: 4 3 }
.tie-on_backup { stroke: var(--in-use); stroke-width: 2.5; stroke-dasharray: none }
.tie-no_backup, .tie-stranded, .tie-overdue { stroke: var(--lost); stroke-dasharray: 2 4 }

.bar {
  position: absolute;
  inset-block: 0.55rem;
  display: flex;
  flex-flow: column wrap;
  place-content: center;
  column-gap: 0.2rem;
  min-width: 0.4rem;
  font-size: 0.8125rem;
  font-weight: 700;
  line-height: 1.15;
}

.bar:has(a) { z-index: 1; min-width: min-content }
.bar a { padding-inline: 0.15rem; color: inherit; text-decoration: none }

.bar, .swatch { border: 2px solid var(--ink); border-radius: 5px; background: var(--ink); color: var(--card) }
.kind-main { --ink: var(--main) }
.kind-in_use { --ink: var(--in-use) }
.kind-sent { --ink: var(--muted-foreground) }
.kind-backup { --ink: var(--backup); border-style: dashed }
.kind-lost { --ink: var(--lost); border-width: 1px }
.kind-backup, .kind-lost { background: color-mix(in srgb, var(--ink) 12%, var(--card)); color: var(--ink) }
.kind-lost a { text-decoration: line-through }
.kind-free { border: 1px solid color-mix(in srgb, var(--muted-foreground) 45%, var(--card)); background: var(--muted) }

.legend { display: flex; flex-wrap: wrap; gap: 0.25rem 1.25rem; padding: 0; font-size: 0.8125rem; color: var(--muted-foreground) }
.legend li { display: flex; align-items: center; gap: 0.4rem; margin: 0 }
.swatch { width: 1rem; height: 1rem }
