/* The duty strip. From the top, it has a band for flags, the hours, three rows, and another band.
   A row has room for a label over its bar, and for one under it. */

.driving { --activity-color: var(--driving); --row: 0; }
.loading { --activity-color: var(--loading); --row: 1; }
.pause { --activity-color: var(--pause); --row: 2; }

:root { --gutter: 10rem; --least-row: 3rem; --bar: 0.8rem; --least-bar-top: 1.1rem; --lettering: 0.8125rem; }

/* --type is the size that the labels really have. A browser's minimum font size raises that, and lh with it, but not rem or em. */
@property --type { syntax: "<length>"; inherits: true; initial-value: 0px; }

.strip {
  --type: 1lh;
  --label: calc(1.15 * var(--type) + 2px);
  --band: max(1.75rem, 1.3 * var(--type) + 0.5rem);
  --head: calc(var(--band) + max(1.25rem, var(--label) + 2px));
  --bar-top: max(var(--least-bar-top), var(--label));
  --row-height: max(var(--least-row), var(--bar-top) + var(--bar) + var(--label));
  --foot: var(--band);
  --shade: color-mix(in srgb, var(--road-paint) 13%, var(--paper));
  display: grid;
  grid-template-columns: var(--gutter) minmax(0, 1fr);
  font-size: var(--lettering);
  line-height: 1;
}
.row-names { padding-top: var(--head); }
.row-names span { display: flex; align-items: center; gap: 0.5rem; height: var(--row-height); font-size: 0.875rem; font-weight: 600; }
.row-names span::before { content: ""; width: 0.7rem; height: 0.7rem; border-radius: 2px; background: var(--activity-color); }

.plot { --at: 0; container-type: inline-size; position: relative; height: calc(var(--head) + 3 * var(--row-height) + var(--foot)); user-select: none; }

/* --at is where an hour or a bar begins. It, and its label's --left and --width, are percentages of the plot. */
.hour, .bar { left: calc(var(--at) * 1cqw); }
.lettering, .ruler { position: absolute; font-size: var(--lettering); font-weight: 700; white-space: nowrap; }
.lettering { left: calc((var(--left) - var(--at)) * 1cqw); width: calc(var(--width) * 1cqw); text-align: center; }
.ruler { visibility: hidden; }
.ruler::before { content: "0000000000"; }

.drawing {
  position: absolute;
  inset: var(--head) 0 var(--foot);
  box-shadow: 0 -1px var(--grid), 1px 0 var(--grid), -1px 0 var(--grid);
  pointer-events: none;
  --row-lines: linear-gradient(transparent calc(100% - 1px), var(--grid) 0) 0 0 / 100% var(--row-height);
  background: var(--row-lines);
}
.drawing > * { position: absolute; }
.ahead { inset-block: 0; right: 0; background: var(--row-lines), var(--shade); }
.hour { inset-block: 0; border-left: 1px solid var(--grid); }
.hour span { bottom: calc(100% + 2px); z-index: 3; line-height: 1.1; background: var(--paper); font-size: min(0.75rem, var(--lettering)); font-weight: 400; color: var(--muted-foreground); }

.bar { top: calc(var(--row) * var(--row-height) + var(--bar-top)); height: var(--bar); border-radius: 2px; background: var(--activity-color); }
.bar > span { bottom: calc(100% + 2px); z-index: 3; border-radius: 3px; line-height: 1.15; background: var(--paper); }
.bar > .under { bottom: auto; top: calc(100% + 2px); }
.bar.leg { --row: 0; border: 1.5px dashed var(--driving); background: color-mix(in srgb, var(--driving) 14%, transparent); }
.bar.leg.onward { border-right: 0; }
.bar.leg.onward::after { content: ""; position: absolute; inset: -0.25rem 0 -0.25rem auto; width: 0.6rem; background: var(--driving); clip-path: polygon(0 0, 100% 50%, 0 100%); }
.bar.leg > span { text-align: left; font-weight: 400; background: var(--shade); }
.step {
  top: calc(var(--row) * var(--row-height) + var(--bar-top) + var(--bar) / 2);
  height: calc(var(--rows) * var(--row-height));
  border-left: 1px solid var(--input);
}

/* The same day as a list. */
.day-list { margin-top: 0.75rem; padding: 0; border: 0; font-size: 0.875rem; }
.day-list summary { width: fit-content; font-weight: 400; color: var(--muted-foreground); }
.day-list ol { columns: 17rem; margin: 0.5rem 0 0; padding: 0; list-style: none; }
.day-list li { margin: 0 0 0.25rem; padding-left: 0.5rem; border-left: 4px solid var(--activity-color); break-inside: avoid; }
.day-list time { margin-right: 0.25rem; color: var(--muted-foreground); }

@media (max-width: max(720px, 45em)) {
  :root { --gutter: 0px; --least-row: 2.75rem; --least-bar-top: 1.05rem; --bar: 0.65rem; --lettering: 0.6875rem; }
  .strip { display: block; }
  .row-names { display: flex; flex-wrap: wrap; gap: 0 1rem; padding: 0; }
  .row-names span { height: max(1.5rem, var(--label)); padding: 0; font-size: 0.75rem; }
}
