@import "stet/look";

@palette { color: #161513; gray: warm; buttons: ink }

/* Black type and thin rules. States are told apart by weight and line, and never by color. */
:root {
  --font-sans: Charter, "Bitstream Charter", "Iowan Old Style", Cambria, "Liberation Serif", serif;
  --font-heading: var(--font-sans);
  --font-size: 1rem;
  --radius: 0px;
  --background: light-dark(#fdfcf9, #171614);
  --rule: 1px solid var(--foreground);
  --hairline: 1px solid var(--border);
}

body { font-variant-numeric: lining-nums tabular-nums; }

main { max-width: 80rem; margin-inline: auto; padding: 2.25rem clamp(1rem, 3vw, 2.5rem) 4rem; }

h1, h2, h3, p { margin: 0; }
h1, h2 { font-weight: 400; letter-spacing: 0; }

.masthead h1 { font-size: clamp(1.6rem, 4vw, 2.25rem); line-height: 1.15; }
.period { margin-top: 0.25rem; font-size: 1.1rem; font-style: italic; }
