@import "stet/look";

@palette { color: #161513; gray: warm; buttons: ink }

/* Black type and thin rules. States are told apart by weight and line, and never by color. */
:root {
  --font-sans: Charter, "Bitstream Charter", "Iowan Old Style", Cambria, "Liberation Serif", serif;
  --font-heading: var(--font-sans);
  --font-size: 1rem;
  --radius: 0px;
  --background: light-dark(#fdfcf9, #171614);
  --rule: 1px solid var(--foreground);
  --hairline: 1px solid var(--border);
}

body { font-variant-numeric: lining-nums tabular-nums; }

main { max-width: 80rem; margin-inline: auto; padding: 2.25rem clamp(1rem, 3vw, 2.5rem) 4rem; }

h1, h2, h3, p { margin: 0; }
h1, h2 { font-weight: 400; letter-spacing: 0; }
h3 { font-size: 0.72rem; font-weight: 700; letter-spacing: 0.09em; text-transform: uppercase; }
small { color: var(--muted-foreground); font-size: 0.875rem; }

.masthead {
  display: flex;
  flex-wrap: wrap;
  align-items: end;
  justify-content: space-between;
  gap: 1rem 2rem;
}

.masthead h1 { font-size: clamp(1.6rem, 4vw, 2.25rem); line-height: 1.15; }
.masthead hgroup p { margin-top: 0.25rem; font-size: 1.05rem; }

.parts {
  display: flex;
  flex-wrap: wrap-reverse;
  align-items: center;
  justify-content: space-between;
  gap: 0.25rem 2rem;
  margin-top: 1.25rem;
  border-bottom: 3px double var(--foreground);
}

.source { display: flex; flex-wrap: wrap; gap: 0 0.75rem; }

[role="tablist"] { border: 0; box-shadow: none; }
[role="tab"] { font-size: 1.05rem; }
[role="tabpanel"] { padding: 0; }

/* Each part begins with a sentence and its buttons. */
.toolbar { display: flex; flex-wrap: wrap; align-items: center; gap: 0.5rem; padding-block: 1rem; }
.toolbar > p { flex: 1 1 24rem; color: var(--muted-foreground); }

button.outlined { border: var(--rule); background: none; }
button.outlined:hover { background: var(--foreground); color: var(--background); }
button.link { color: inherit; text-decoration: underline; text-underline-offset: 0.2em; }

/* The data tables are ruled like the ledger. */
.ruled { border: 0; background: none; font-size: 1rem; --card: var(--background); }
.ruled table { font-size: inherit; }
.ruled thead th { border-bottom: var(--rule); background: var(--background); font-weight: 400; }

@media print {
  main { padding: 0; }
  .masthead, .parts, .toolbar { display: none; }
}
