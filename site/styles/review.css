/* An answered day. */

.lead h2 { outline: none; scroll-margin-top: 3rem; }
.lead h2 svg { display: inline; width: 1em; height: 1em; margin-right: 0.4rem; vertical-align: -0.12em; }
.lead .right { color: var(--success); }
.lead .wrong svg { color: var(--stop); }
.lead button { height: 2.6rem; }
.lead > button, .what-next { flex: none; margin-top: 1rem; }
/* Next day keeps its place, whether or not a rest is offered. */
.what-next { display: flex; flex-flow: row-reverse wrap; align-items: center; gap: 0.5rem; max-width: 100%; }
.lead .what-next p { max-width: 11.5rem; font-size: 0.8125rem; line-height: 1.3; }
.lead:has(+ .diagnosis) { min-height: 0; }

.diagnosis {
  margin-block: 0.6rem;
  padding: 0.5rem 0.8rem;
  border-left: 4px solid var(--yours);
  border-radius: 4px;
  background: color-mix(in srgb, var(--yours) 9%, transparent);
}
.diagnosis p { margin: 0; }
.diagnosis p + p { margin-top: 0.3rem; }
.diagnosis b { color: var(--yours); }

.pin.stop { --pin: var(--stop); inset-block: var(--head) 0.2rem; }
.pin.stop .flag { top: auto; bottom: 0; }

.credit { bottom: 0.45rem; font-size: min(0.75rem, var(--lettering)); font-weight: 400; line-height: 1.3; color: var(--muted-foreground); }
.tight:has(.credit) { --foot: max(var(--band), 3.25 * var(--type)); }
.tight .credit { top: calc(100% - var(--foot) + 1px); bottom: auto; font-size: 0.5625rem; line-height: calc(var(--width) * 1cqw); writing-mode: vertical-rl; }
.credit.cleared { font-weight: 700; color: var(--success); }
.misread {
  position: absolute;
  top: calc(var(--head) + var(--row) * var(--row-height) + var(--bar-top));
  height: var(--bar);
  border-radius: 2px;
  outline: 2.5px solid var(--yours);
  outline-offset: 2px;
  z-index: 4;
}

@media (max-width: max(720px, 45em)) {
  .lead > button, .what-next { margin-top: 0; }
  .what-next { flex-direction: row; }
}
