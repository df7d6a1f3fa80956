/* The dialog for entering a real day. */

dialog.day-entry { width: min(max(36rem, 60ch), 100vw - 1.5rem); max-width: none; }
.day-entry form { gap: 0.75rem; max-width: none; }
.day-entry h2, .day-entry p { margin: 0; }
.day-entry footer { justify-content: end; }
.particulars { display: grid; grid-template-columns: minmax(0, 1fr) minmax(0, 1fr) max(6.5rem, 11ch); gap: 0.75rem; }
.particulars input { width: 100%; min-width: 0; }
.duty-log { --code-min-height: 9rem; --code-max-height: 28dvh; display: grid; grid-template-columns: minmax(0, 1fr); gap: 0.4rem; }
.duty-log > label + * { border-color: var(--input); }
#log-help { margin-top: -0.4rem; font-size: 0.8125rem; }

@media (max-width: max(720px, 45em)) {
  .particulars { grid-template-columns: minmax(0, 1fr) max(6.5rem, 11ch); }
  .particulars label:first-child { grid-column: 1 / -1; }
}

@media (max-width: 22em) {
  .particulars { grid-template-columns: minmax(0, 1fr); }
}
