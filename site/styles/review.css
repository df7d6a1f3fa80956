/* An answered day: what she got wrong, and what each pause counted as. */

.diagnosis {
  margin-block: 0.6rem;
  padding: 0.5rem 0.8rem;
  border-left: 4px solid var(--yours);
  border-radius: 4px;
  background: color-mix(in srgb, var(--yours) 9%, transparent);
}
.diagnosis p { margin: 0; }
.diagnosis p + p { margin-top: 0.3rem; }
.diagnosis b { color: var(--yours); }

.credit { bottom: 0.45rem; font-size: min(0.75rem, var(--lettering)); font-weight: 400; line-height: 1.3; color: var(--muted-foreground); }
.tight:has(.credit) { --foot: max(var(--band), 3.25 * var(--type)); }
.tight .credit { top: calc(100% - var(--foot) + 1px); bottom: auto; font-size: 0.5625rem; line-height: calc(var(--width) * 1cqw); writing-mode: vertical-rl; }
.credit.cleared { font-weight: 700; color: var(--success); }
.misread {
  position: absolute;
  top: calc(var(--head) + var(--row) * var(--row-height) + var(--bar-top));
  height: var(--bar);
  border-radius: 2px;
  outline: 2.5px solid var(--yours);
  outline-offset: 2px;
  z-index: 4;
}
