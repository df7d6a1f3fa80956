/* The page's frame, and the card of rules. */

html { background: var(--desk); font-variant-numeric: tabular-nums; }

main, .masthead > div { max-width: 78rem; margin-inline: auto; padding-inline: 1.5rem; }
main { display: grid; grid-template-columns: minmax(0, 1fr); gap: 1rem; padding-block: 1rem 3rem; }

.masthead {
  color: #fff;
  padding-block: 0.75rem 1.1rem;
  background:
    repeating-linear-gradient(90deg, var(--road-paint) 0 2.25rem, transparent 0 4rem) 0 calc(100% - 5px) / 100% 3px no-repeat,
    var(--asphalt);
}
.masthead > div { display: flex; align-items: center; justify-content: space-between; gap: 0.25rem 1rem; flex-wrap: wrap; }
.masthead h1 { display: flex; align-items: center; gap: 0.6rem; margin: 0; font-size: 1.25rem; color: inherit; }
.masthead h1 svg { width: 1.6rem; height: 1.6rem; color: var(--road-paint); }
.score { margin: 0 0 0 auto; font-weight: 600; color: var(--road-paint); }
.masthead > div > button { border: 1px solid #ffffff59; color: inherit; background: #ffffff1a; }

.heading { display: flex; align-items: center; flex-wrap: wrap; gap: 0.1rem 0.75rem; margin-bottom: 0.5rem; }
.heading h2 { margin: 0; font-size: 1.05rem; }
.heading p { flex: 1; margin: 0; font-size: 0.875rem; color: var(--muted-foreground); }

.heading button { margin-left: auto; }
.rules .heading button { border: 1px solid var(--input); background: var(--paper); }

.sheet, .rule-card { background: var(--paper); border: 1px solid var(--grid); border-radius: 12px; }
/* An entered name can be one long word. */
.lead > div, #call { overflow-wrap: anywhere; }
.sheet { padding: 1.25rem 1.5rem 0.75rem; box-shadow: 0 2px 10px #0000000d; }

.lead { display: flex; align-items: start; justify-content: space-between; gap: 0.75rem 2rem; min-height: 7.25rem; }
.lead h2 { margin: 0 0 0.35rem; font-size: 1.6rem; line-height: 1.2; }
.lead p { margin: 0; max-width: 56rem; }
.eyebrow { font-size: 0.75rem; font-weight: 700; letter-spacing: 0.08em; text-transform: uppercase; color: var(--muted-foreground); }

.rule-card { display: flex; flex-wrap: wrap; margin: 0; overflow: hidden; }
.rule-card > div {
  flex: 1 1 9.5rem;
  display: grid;
  grid-template-columns: 1fr auto;
  align-content: start;
  padding: 0.55rem 0.8rem;
  box-shadow: 1px 0 var(--grid), 0 1px var(--grid);
}
.rule-card dt { font-size: 0.8125rem; font-weight: 600; color: var(--foreground); }
.rule-card dd { grid-column: 1 / -1; margin: 0; }
.rule-card .figure { font-size: 1.35rem; font-weight: 700; line-height: 1.25; }
.rule-card .relief { background: color-mix(in srgb, var(--pause) 7%, var(--paper)); }
.rule-card .relief .figure { color: var(--success); }
.rule-card .detail { font-size: 0.75rem; line-height: 1.3; color: var(--muted-foreground); }
.rule-card .origin { grid-area: 1 / 2; align-self: center; font-size: 0.6875rem; font-style: italic; color: var(--muted-foreground); }
.rule-card .edited { font-style: normal; font-weight: 700; color: var(--primary-text); }

@media (max-width: max(720px, 45em)) {
  main, .masthead > div { padding-inline: 0.75rem; }
  .masthead h1 { flex-basis: 100%; font-size: 1.1rem; }
  .score { margin: 0; }
  .heading p { flex-basis: 100%; order: 1; font-size: 0.8125rem; }
  .sheet { padding: 1rem 0.75rem; }
  .lead { flex-direction: column; min-height: 0; margin-bottom: 0.75rem; }
  .lead h2 { font-size: 1.3rem; }
  .rule-card > div { padding: 0.4rem 0.6rem; }
  .rule-card .figure { font-size: 1.1rem; }
}
