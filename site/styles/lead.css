/* The top of a day, asked or answered: its headline, the words around it, and its buttons. */

.lead { display: flex; align-items: start; justify-content: space-between; gap: 0.75rem 2rem; min-height: 7.25rem; }
.lead:has(+ .diagnosis) { min-height: 0; }
/* An entered name can be one long word. */
.lead > div { overflow-wrap: anywhere; }
.lead p { margin: 0; max-width: 56rem; }
.eyebrow { font-size: 0.75rem; font-weight: 700; letter-spacing: 0.08em; text-transform: uppercase; color: var(--muted-foreground); }

.lead h2 { margin: 0 0 0.35rem; font-size: 1.6rem; line-height: 1.2; outline: none; scroll-margin-top: 3rem; }
.lead h2 svg { display: inline; width: 1em; height: 1em; margin-right: 0.4rem; vertical-align: -0.12em; }
.lead .right { color: var(--success); }
.lead .wrong svg { color: var(--stop); }

.lead button { height: 2.6rem; }
.lead > button, .what-next { flex: none; margin-top: 1rem; }
/* Next day keeps its place, whether or not a rest is offered. */
.what-next { display: flex; flex-flow: row-reverse wrap; align-items: center; gap: 0.5rem; max-width: 100%; }
.lead .what-next p { max-width: 11.5rem; font-size: 0.8125rem; line-height: 1.3; }

@media (max-width: max(720px, 45em)) {
  .lead { flex-direction: column; min-height: 0; margin-bottom: 0.75rem; }
  .lead h2 { font-size: 1.3rem; }
  .lead > button, .what-next { margin-top: 0; }
  .what-next { flex-direction: row; }
}
