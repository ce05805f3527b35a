.sides {
  display: grid;
  grid-template-columns: repeat(auto-fit, minmax(min(26rem, 100%), 1fr));
  gap: 2rem 2.5rem;
  --code-min-height: 21rem;
  --code-max-height: 21rem;
}

.side { display: block; min-width: 0; }

header {
  display: flex;
  align-items: baseline;
  justify-content: space-between;
  margin-bottom: 0.5rem;
}

h2 { font-size: 1.25rem; }

.problems { display: grid; gap: 0.25rem; margin-top: 0.6rem; overflow-wrap: anywhere; }

.guide {
  display: grid;
  grid-template-columns: repeat(auto-fit, minmax(12rem, 1fr));
  gap: 1rem 2.5rem;
  margin-top: 2rem;
  padding-top: 1rem;
  border-top: var(--hairline);
  font-size: 0.925rem;
}

dt { color: inherit; font-style: italic; }
dd { margin: 0; color: var(--muted-foreground); }
