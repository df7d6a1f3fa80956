/* The page's frame: the masthead, the sections' headings and the sheets of paper. */

html { background: var(--desk); font-variant-numeric: tabular-nums; }

main, .masthead > div { max-width: 78rem; margin-inline: auto; padding-inline: 1.5rem; }
main { display: grid; grid-template-columns: minmax(0, 1fr); gap: 1rem; padding-block: 1rem 3rem; }

.masthead {
  color: #fff;
  padding-block: 0.75rem 1.1rem;
  background:
    repeating-linear-gradient(90deg, var(--road-paint) 0 2.25rem, transparent 0 4rem) 0 calc(100% - 5px) / 100% 3px no-repeat,
    var(--asphalt);
}
.masthead > div { display: flex; align-items: center; justify-content: space-between; gap: 0.25rem 1rem; flex-wrap: wrap; }
.masthead h1 { display: flex; align-items: center; gap: 0.6rem; margin: 0; font-size: 1.25rem; color: inherit; }
.masthead h1 svg { width: 1.6rem; height: 1.6rem; color: var(--road-paint); }
.score { margin: 0 0 0 auto; font-weight: 600; color: var(--road-paint); }
.masthead > div > button { border: 1px solid #ffffff59; color: inherit; background: #ffffff1a; }

.heading { display: flex; align-items: center; flex-wrap: wrap; gap: 0.1rem 0.75rem; margin-bottom: 0.5rem; }
.heading h2 { margin: 0; font-size: 1.05rem; }
.heading p { flex: 1; margin: 0; font-size: 0.875rem; color: var(--muted-foreground); }

.heading button { margin-left: auto; }
.rules .heading button { border: 1px solid var(--input); background: var(--paper); }

.sheet, .rule-card { background: var(--paper); border: 1px solid var(--grid); border-radius: 12px; }
.sheet { padding: 1.25rem 1.5rem 0.75rem; box-shadow: 0 2px 10px #0000000d; }

@media (max-width: max(720px, 45em)) {
  main, .masthead > div { padding-inline: 0.75rem; }
  .masthead h1 { flex-basis: 100%; font-size: 1.1rem; }
  .score { margin: 0; }
  .heading p { flex-basis: 100%; order: 1; font-size: 0.8125rem; }
  .sheet { padding: 1rem 0.75rem; }
}
