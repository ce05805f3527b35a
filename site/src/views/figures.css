table { border-collapse: collapse; font-size: 1rem; }

th, td {
  height: auto;
  padding: 0.3rem 0 0.3rem 0.25rem;
  border: 0;
  background: none;
  color: inherit;
  font: inherit;
  text-align: right;
}

tbody tr { border-top: var(--hairline); }
tfoot tr { border-top: var(--rule); border-bottom: 3px double var(--foreground); }
tfoot th { font-style: italic; }

th[scope="row"] { padding-left: 0; text-align: left; white-space: normal; overflow-wrap: anywhere; }

th[scope="col"] {
  width: 4.1rem;
  padding-top: 0;
  color: var(--muted-foreground);
  font-size: 0.8rem;
}

.fund { padding-inline: 0.3em; border: var(--hairline); font-size: 0.75rem; white-space: nowrap; }

th.month { padding-bottom: 0; font-style: italic; text-align: center; }

.difference { position: relative; padding-inline: 0.6rem 1.9rem; }
th.difference { width: 4.9rem; }
.rounding { color: var(--muted-foreground); font-weight: 300; }
.lit { background: var(--secondary); }

del { color: var(--muted-foreground); font-size: 0.85em; }
ins { background: none; font-style: italic; text-decoration: none; }

@media (min-width: 52rem) {
  table { width: auto; justify-self: start; }
  .corner { width: 9.7rem; }
}
