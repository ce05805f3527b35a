.tally { display: flex; align-items: baseline; gap: clamp(0.35rem, 1.5vw, 1rem); }
.tally > span { color: var(--muted-foreground); }
.tally button { display: grid; justify-items: center; width: auto; min-width: 2.5rem; }
.tally button:hover small { color: inherit; text-decoration: underline; }
.tally b { font-size: 1.75rem; font-weight: 400; line-height: 1.2; }

.is-corrected { font-style: italic; }
.is-open, .is-unreadable { font-weight: 700; }
