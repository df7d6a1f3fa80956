/* High contrast and paper. Browsers drop backgrounds in both, and these parts are drawn with them. */

.strip, .graph, .results { print-color-adjust: exact; forced-color-adjust: none; }

/* The bars and the pins keep their hues, which tell them apart. The rest follows her colors. */
@media (forced-colors: active) {
  .strip, .lane, .results { --paper: Canvas; --foreground: CanvasText; --muted-foreground: CanvasText; --input: CanvasText; --grid: color-mix(in srgb, CanvasText 30%, Canvas); color: CanvasText; }
}

/* A pale yellow is lost in black and white. */
@media (forced-colors: active), print {
  .strip { --shade: color-mix(in srgb, var(--foreground) 16%, var(--paper)); }
}

@media print {
  .strip, .lane { break-inside: avoid; }
}
