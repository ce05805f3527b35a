.notes { max-width: 49rem; margin: 0; padding: 0; list-style: none; overflow-wrap: anywhere; }

li { display: grid; grid-template-columns: 1fr auto; align-items: center; gap: 0.2rem 1rem; }
li + li { margin-top: 0.75rem; padding-top: 0.75rem; border-top: var(--hairline); }
li > :is(button, .dates) { grid-area: 1 / 2; min-width: 4.5rem; }
li > :is(p, small) { grid-column: 1 / -1; line-height: 1.35; }

h3 { display: flex; align-items: center; gap: 0.35rem; min-height: 1.75rem; }
.dates { text-decoration: underline; text-underline-offset: 0.2em; }
.warning { display: flex; gap: 0.4rem; color: var(--foreground); font-style: italic; }
.accepted h3 { font-weight: 400; }
.in-order { min-height: 1.75rem; color: var(--muted-foreground); font-style: italic; }
