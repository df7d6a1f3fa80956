/* The card of rules. */

.rule-card { display: flex; flex-wrap: wrap; margin: 0; overflow: hidden; }
.rule-card > div {
  flex: 1 1 9.5rem;
  display: grid;
  grid-template-columns: 1fr auto;
  align-content: start;
  padding: 0.55rem 0.8rem;
  box-shadow: 1px 0 var(--grid), 0 1px var(--grid);
}
.rule-card dt { font-size: 0.8125rem; font-weight: 600; color: var(--foreground); }
.rule-card dd { grid-column: 1 / -1; margin: 0; }
.rule-card .figure { font-size: 1.35rem; font-weight: 700; line-height: 1.25; }
.rule-card .relief { background: color-mix(in srgb, var(--pause) 7%, var(--paper)); }
.rule-card .relief .figure { color: var(--success); }
.rule-card .detail { font-size: 0.75rem; line-height: 1.3; color: var(--muted-foreground); }
.rule-card .origin { grid-area: 1 / 2; align-self: center; font-size: 0.6875rem; font-style: italic; color: var(--muted-foreground); }
.rule-card .edited { font-style: normal; font-weight: 700; color: var(--primary-text); }

@media (max-width: max(720px, 45em)) {
  .rule-card > div { padding: 0.4rem 0.6rem; }
  .rule-card .figure { font-size: 1.1rem; }
}
