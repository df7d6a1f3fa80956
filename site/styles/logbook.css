/* The table of answered days, and the dialog that shows one again. */

.logbook { margin-top: 0.5rem; }
.logbook .answered { --row-background: var(--paper); padding: 0.25rem 1.25rem 0.5rem; overflow: hidden; border: 1px solid var(--grid); border-radius: 12px; background: var(--paper); }
.logbook .link { white-space: nowrap; }
/* The days' numbers line up on the right, so a label goes to the other side. */
.logbook .badge { float: left; }
.logbook td:has(.badge) { min-width: 9.5rem; }
.logbook td:nth-child(2) { min-width: 6rem; white-space: normal; overflow-wrap: anywhere; }
.logbook .status { white-space: normal; }

dialog.past-day { width: min(75rem, 100vw - 1rem); max-width: none; background: var(--paper); }
.past-day h3 { margin: 0.5rem 0; font-size: 0.9375rem; }

@media (max-width: max(720px, 45em)) {
  .logbook .badge { float: none; }
  .logbook td:has(.badge) { min-width: 0; }
  dialog.past-day { padding-inline: 0.75rem; }
}
