/* Marking the strip. */

.marker { position: absolute; inset-block: 0 var(--foot); right: 0; border-radius: 4px; cursor: crosshair; touch-action: pan-y; }
.marker span {
  position: absolute;
  inset: calc(var(--head) + var(--row-height)) 0.5rem 0 calc(var(--indent) * 1cqw + 0.5rem);
  display: grid;
  place-items: center;
  text-align: center;
  font-size: 0.875rem;
  font-weight: 600;
  line-height: 1.2;
  color: var(--yours);
}
.marker .upright { left: calc(var(--indent) * 1cqw + 2px); right: 2px; font-size: 0.6875rem; white-space: nowrap; writing-mode: vertical-rl; }

.answer { display: grid; grid-template-columns: var(--gutter) auto 1fr auto; align-items: center; gap: 0.5rem 0; max-width: none; }
.answer label { font-size: 1rem; font-weight: 700; color: var(--yours); }
.answer p { margin: 0 1rem; }
/* An entered destination can be one long word. */
#call { overflow-wrap: anywhere; }
.answer button { align-self: center; height: auto; min-height: 2.6rem; }
.answer .just-show { grid-column: -2; width: 100%; }
.dial { display: flex; gap: 0.25rem; }
.dial button { flex: 0 1 auto; width: 2.6rem; min-width: min-content; padding: 0; }
.dial input { width: 6.25rem; min-width: 7ch; height: 2.6rem; padding-inline: 0; text-align: center; font-size: 1.2rem; font-weight: 700; color: var(--yours); }
.dial input::placeholder { font-weight: 400; }

@media (max-width: max(960px, 60em)) {
  .answer { grid-template-columns: minmax(0, 1fr); }
  .answer p { min-height: 2.6rem; margin: 0; }
  .answer > button { width: 100%; white-space: normal; }
  .dial input { flex: 1; }
  .marker span { font-size: 0.75rem; }
}
