/* A pin is a line at one minute: now, her mark or the answer. */

.pin { --pin: var(--foreground); position: absolute; inset-block: 0.2rem var(--foot); margin-left: -1px; border-left: 2px solid var(--pin); pointer-events: none; z-index: 2; }
.pin.yours { --pin: var(--yours); }
.pin.stop { --pin: var(--stop); inset-block: var(--head) 0.2rem; }

/* On the strip it has a flag, and is placed by --at, as a bar is. */
.plot .pin { left: calc(var(--at) * 1cqw); }
.flag { top: 0; margin-left: -1px; padding-block: 0.15rem; border-radius: 4px; line-height: 1.3; color: var(--paper); background: var(--pin); }
.now .flag { margin-left: 0; border-bottom-right-radius: 0; }
.pin.stop .flag { top: auto; bottom: 0; }

/* On the counters it crosses the gap above each graph, unless the sums are there. */
.graph .pin, .graph .pin.stop { inset-block: -0.3rem 0; }

@media (max-width: max(720px, 45em)) {
  .graph .pin, .graph .pin.stop { inset-block: 0; }
}
