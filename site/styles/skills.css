/* The cards of skills. */

.skills { margin-top: 0.5rem; }
.skills ul { display: grid; grid-template-columns: repeat(auto-fit, minmax(max(9.5rem, 17ch), 1fr)); gap: 0.6rem; margin: 0; padding: 0; list-style: none; }
.skills li { display: flex; flex-direction: column; align-items: start; gap: 0.5rem; margin: 0; padding: 0.75rem; border: 1px solid var(--grid); border-radius: 12px; background: var(--paper); }
.skills li.shaky { border-color: var(--stop); }
.skills li.idle { border: 1px dashed var(--input); background: none; color: var(--muted-foreground); }
.skills h3 { margin: 0; font-size: 0.9375rem; }
.skills li p { margin: 0; font-size: 0.8125rem; }
.skills li button { width: 100%; margin-top: auto; }
.skills .last-slip { line-height: 1.3; color: var(--muted-foreground); }
.skills:has(.shaky) #findings { font-weight: 600; color: var(--foreground); }

.results { display: flex; gap: 2px; width: 100%; }
.results i { flex: 1; display: grid; place-items: center; max-width: 1.1rem; aspect-ratio: 1; border-radius: 50%; color: var(--paper); background: var(--grid); }
.results .passed { background: var(--pause); }
.results .slipped { background: var(--stop); }
.results svg { width: 0.65rem; height: 0.65rem; stroke-width: 4; }
