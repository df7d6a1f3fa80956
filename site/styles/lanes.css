/* The running counters. Each graph is as wide as the strip, so their minutes line up. */

.lanes { display: grid; gap: 0.3rem; margin: 0.15rem 0 0; padding: 0; list-style: none; }
.lane { --line: var(--muted-foreground); display: grid; grid-template-columns: var(--gutter) minmax(0, 1fr); margin: 0; }
.lane.first { --line: var(--stop); }

.sums { display: grid; align-content: center; font-size: 0.8125rem; line-height: 1.3; }
.sums b { font-size: 0.875rem; }
.sums .used { color: var(--muted-foreground); }
.first .sums b, .first .sums .left { font-weight: 700; color: var(--stop); }

.graph { position: relative; height: 3.9rem; border-radius: 4px; background: color-mix(in srgb, var(--line) 6%, transparent); cursor: crosshair; touch-action: pan-y; user-select: none; }
.graph svg { display: block; width: 100%; height: 100%; max-width: none; fill: none; }
.graph svg * { vector-effect: non-scaling-stroke; stroke-linejoin: round; }
.graph .ceiling { stroke: var(--stop); stroke-dasharray: 2 3; }
.graph .area { fill: color-mix(in srgb, var(--line) 16%, transparent); }
.graph .count { stroke: var(--line); stroke-width: 2; }
.graph .beyond { stroke: var(--line); opacity: 0.55; }
.graph .believed { stroke: var(--yours); stroke-width: 2.5; stroke-dasharray: 6 4; }

/* The limit is a sixth of the way down, since a graph has a fifth more room above it. */
.reached { position: absolute; top: calc(100% / 6); width: 0.6rem; height: 0.6rem; translate: -50% -50%; border-radius: 50%; background: var(--line); outline: 2px solid var(--paper); z-index: 3; }

.tags { position: absolute; top: 0.85rem; left: 0.4rem; }
.tag { padding: 0.1rem 0.45rem; border-radius: 1rem; font-size: 0.6875rem; font-weight: 700; color: var(--paper); background: var(--stop); }
.tag.yours { background: var(--yours); }

.probe { position: absolute; inset-block: -0.3rem 0; border-left: 1px solid var(--foreground); pointer-events: none; z-index: 5; }
.probe span { position: absolute; bottom: 0; translate: calc(-1 * var(--slide)); padding: 0 0.35rem; border-radius: 3px; font-size: 0.75rem; white-space: nowrap; color: var(--paper); background: var(--foreground); }

.scrubber { display: grid; grid-template-columns: var(--gutter) minmax(0, 1fr); align-items: center; gap: 0; margin-top: 0.4rem; font-size: 0.8125rem; font-weight: 400; color: var(--muted-foreground); }
/* The thumb's middle stops short of each end, so the slider sticks out to line up with the lanes. */
.scrubber input { grid-column: 2; width: calc(100% + 1rem); max-width: none; margin: 0 -0.5rem; }

.key { display: flex; flex-wrap: wrap; gap: 0.1rem 1.25rem; margin: 0.5rem 0 0 var(--gutter); font-size: 0.75rem; color: var(--muted-foreground); }
.key [class]::before { content: ""; display: inline-block; width: 1.4rem; margin-right: 0.4rem; vertical-align: middle; border-top: 2px solid; }
.key .key-limit::before { border-top: 2px dotted var(--stop); }
.key .key-yours::before { border-top: 2px dashed var(--yours); }

@media screen and (prefers-reduced-motion: no-preference) {
  .graph svg { animation: run-counters 1.1s ease-out; }
  .reached, .tags { animation: appear 0.3s 0.8s backwards; }
}
@keyframes run-counters { from { clip-path: inset(0 100% 0 0); } to { clip-path: inset(0); } }
@keyframes appear { from { opacity: 0; } }

@media (max-width: max(720px, 45em)) {
  .lanes { gap: 0.6rem; }
  .lane, .scrubber { display: block; }
  .sums { display: flex; flex-wrap: wrap; justify-content: space-between; align-items: baseline; gap: 0 0.4rem; font-size: 0.75rem; }
  .sums b { font-size: inherit; }
  .probe { inset-block: 0; }
}
