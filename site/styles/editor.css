/* The dialog for editing the rules. */

dialog.rule-editor { width: min(max(34rem, 60ch), 100vw - 1.5rem); max-width: none; }
.rule-editor form { display: block; }
.rule-editor h2 { margin: 0 0 0.5rem; }
.rule-editor footer { display: flex; flex-wrap: wrap; justify-content: end; gap: 0.5rem; }
.rule-editor footer .ghost { margin-right: auto; }
.rule-editor .effect { min-height: 3.6rem; margin: 0.75rem 0; padding: 0.5rem 0.75rem; border-radius: var(--radius); background: var(--secondary); }

.rule-row { display: grid; grid-template-columns: 1fr auto; align-items: center; gap: 0.2rem 0.5rem; padding-block: 0.5rem; border-bottom: 1px solid var(--border); }
.rule-row small { display: block; color: var(--muted-foreground); }
.rule-row .fields { display: flex; align-items: center; gap: 0.5rem; }
.rule-row input:not([type]) { width: max(5rem, 9ch); text-align: center; font-weight: 600; }
.rule-row.faulty input:not([type]) { border-color: var(--destructive); }
.rule-row .problem { grid-column: 1 / -1; margin: 0; font-size: 0.8125rem; color: var(--destructive); }

@media (max-width: 22em) {
  .rule-row { grid-template-columns: 1fr; }
  .rule-row .fields { flex-wrap: wrap; }
}
