/* As on a handout, sizes are in ems. */
header { text-align: center }
p, h3 { margin: 0 }

.copy { margin-block: 1.5em; padding: 1em; border: 3px double var(--rule); text-align: center }
.edition-name { margin-block: 0.15em; font-size: 1.55em; line-height: 1.2 }
.instruction { font-style: italic; text-wrap: balance }

h3, thead th {
  color: var(--ribbon);
  font: 700 0.76em var(--font-book);
  letter-spacing: 0.16em;
  text-transform: uppercase;
}

table { width: 100%; font: inherit; font-variant-numeric: lining-nums tabular-nums }
tr { background: none; break-inside: avoid }

th, td {
  padding: 0.65em 0 0.65em 0.6em;
  border-bottom: 1px solid var(--rule);
  overflow-wrap: normal;
  text-align: end;
  vertical-align: baseline;
  white-space: normal;
}

th:first-child { padding-inline-start: 0; text-align: start }
thead th { border-bottom-color: var(--ribbon); letter-spacing: 0.12em }
tbody :is(th, td) { color: inherit; font: inherit }
b { display: inline-block; min-width: 1.3em; color: var(--ribbon) }
.date { white-space: nowrap }
tbody .start { color: var(--faded-ink) }
tbody .stop { font-weight: 700 }
td :global(.unit) { font-size: 0.82em; font-style: italic; font-weight: 400 }

.large :is(h3, thead th), .large td :global(.unit) { font-size: 1em }
.large thead th { letter-spacing: 0; text-transform: none }

/* A narrow preview can't wrap five columns, so they shrink to fit it and spread into its margins. */
@media screen {
  table { font-size: min(1em, 2.9cqw) }
}

@container (width < 30rem) {
  table { width: 92cqw; max-width: none; margin-inline: -7cqw; font-size: min(1em, 3.5cqw) }
}
