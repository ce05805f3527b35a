.desk { display: grid; gap: 1.5rem 2.5rem; align-items: start; padding-top: 1.5rem; }

aside { display: grid; gap: 0.75rem; }
.others { display: grid; grid-template-columns: 1fr 1fr; gap: 0.75rem; }

article {
  padding: clamp(1rem, 5vw, 3.5rem);
  border: var(--hairline);
  background: var(--card);
  line-height: 1.4;
  overflow-wrap: anywhere;
}

h2 { font-size: 1.6rem; }
dl { margin: 1rem 0 1.25rem; padding-bottom: 1rem; border-bottom: var(--rule); }
dl > div { display: grid; grid-template-columns: 5rem 1fr; margin: 0; }
dt { font-size: inherit; font-style: italic; }
dd { margin: 0; }

h3 { margin: 1.75rem 0 0.6rem; break-after: avoid; }
ol, ul { margin: 0; padding-left: 1.75rem; }
ul { list-style-type: "–  "; }
li { margin-bottom: 0.7rem; break-inside: avoid; }
.closing { margin-top: 1.75rem; padding-top: 0.75rem; border-top: var(--rule); font-style: italic; }

@media screen and (min-width: 60rem) {
  .desk { grid-template-columns: minmax(0, 50rem) minmax(16rem, 1fr); }
  aside { grid-area: 1 / 2; position: sticky; top: 1.5rem; }
}

@media print {
  aside { display: none; }
  article { padding: 0; border: 0; }
}
