.person {
  display: grid;
  grid-template-columns: minmax(0, 1fr);
  gap: 0.5rem 2.5rem;
  padding-block: 1rem 2.25rem;
  border-top: var(--rule);
  break-inside: avoid;
}

h2 { font-size: 1.25rem; overflow-wrap: anywhere; }

.months { display: grid; gap: 1.25rem; align-content: start; }

[role="status"] { color: var(--foreground); }
[type="search"] { width: 14rem; }
.toolbar { column-gap: 1.5rem; }
.pages { margin-bottom: 1.5rem; }

footer {
  display: flex;
  flex-wrap: wrap;
  align-items: center;
  justify-content: space-between;
  gap: 1rem 2.5rem;
  padding-top: 1rem;
  border-top: 3px double var(--foreground);
}

@media print {
  footer button, .person :global(button) { display: none; }
}

/* With room, the notes sit in the margin beside the figures. */
@media (min-width: 74rem) {
  .person { grid-template-columns: 50rem minmax(0, 1fr); grid-template-rows: auto 1fr; }
  .months { grid-area: 2 / 1; }
  .person > :global(.notes) { grid-area: 1 / 2 / span 2; }
}
