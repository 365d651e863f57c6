/* Sizes are in ems, so that the screen and the paper need only differ in their size of type. */
.sheet {
  display: flex;
  flex-direction: column;
  background: var(--cream);
  color: var(--ink);
  font: 1rem / 1.4 var(--font-book);
  overflow-wrap: anywhere;
}

p, dl, dd, figure, ol, h2, h3 { margin: 0 }
dl { display: block }
dt, dd { color: inherit; font: inherit }
section { margin-top: 1.7em; scroll-margin-block: 3em }
small { color: var(--faded-ink); font-size: 0.82em; font-style: italic }

header { text-align: center }
h2 { margin-top: 0.3em; font-size: 2.3em; font-weight: 400; line-height: 1.1; letter-spacing: 0 }
.author { margin-top: 0.15em; font-size: 1.05em; font-style: italic }
.occasion { margin-top: 0.7em; color: var(--ribbon) }
.notice { color: var(--faded-ink); font-size: 0.92em; white-space: pre-line }

.group, h3, .stretches dt {
  font-size: 0.76em;
  font-weight: 400;
  letter-spacing: 0.16em;
  text-transform: uppercase;
}

.group { color: var(--faded-ink) }

h3 {
  display: flex;
  align-items: center;
  gap: 1.2em;
  margin-bottom: 1.2em;
  color: var(--ribbon);
  font-weight: 700;
  break-after: avoid;
}

h3::before, h3::after { content: ""; flex: 1; border-top: 1px solid var(--rule) }

.where-to-stop {
  margin-top: 1.3em;
  padding: 1em;
  border: 3px double var(--rule);
  text-align: center;
  break-inside: avoid;
}

.where-to-stop h3 { margin-bottom: 0.3em }
.where-to-stop h3::before, .where-to-stop h3::after { border: 0 }
.instruction { font-style: italic; text-wrap: balance }
.stretches { display: flex; flex-wrap: wrap; justify-content: center; gap: 0 1.5em }

/* An edition goes on to the next line sooner than have its name squeezed. */
.stretches > div { flex: 1 1 6.2em; min-width: fit-content; margin-top: 0.8em }
:is(.stretches, .next-stops) > div { break-inside: avoid }

.stretches dt { font-size: 0.7em; letter-spacing: 0.12em }
.stop { font-size: 1.55em; line-height: 1.2; font-variant-numeric: lining-nums }
.stop .unit { font-size: 0.6em; font-style: italic }
.start { color: var(--faded-ink); font-size: 0.82em }
.gap { position: relative; display: inline-block; width: 2em; border-bottom: 2px dotted }

.portraits { columns: 14em 2; column-gap: 2em; margin-bottom: -0.7em }
.portrait { padding-bottom: 0.7em; break-inside: avoid }
.portrait dd { font-size: 0.94em }
.portrait small { color: var(--ribbon) }
.earlier { color: var(--faded-ink) }

figure { padding-inline: 6%; text-align: center; break-inside: avoid }
figure + figure { margin-top: 0.9em }
figcaption { margin: 0; color: var(--faded-ink); font-size: 0.82em }

blockquote {
  margin: 0;
  padding: 0;
  border: 0;
  color: inherit;
  font-size: 1.1em;
  font-style: italic;
  white-space: pre-line;
  text-wrap: balance;
}

.questions { padding-inline-start: 1.6em }
.questions li { margin: 0 0 0.55em; padding-inline-start: 0.3em; break-inside: avoid }
.questions li::marker { color: var(--ribbon); font-weight: 700 }
.questions span { white-space: pre-line }
.questions small { white-space: nowrap }

footer {
  margin-top: auto;
  padding-top: 1.5em;
  color: var(--faded-ink);
  font-size: 0.92em;
  font-style: italic;
  text-align: center;
  break-before: avoid;
  break-inside: avoid;
}

.next-stops {
  display: flex;
  flex-wrap: wrap;
  justify-content: space-evenly;
  gap: 0.4em 1em;
  margin-top: 0.2em;
  font-size: 0.9em;
  line-height: 1.2;
}

.next-stops dd { color: var(--ink); font-style: normal }

.large { --faded-ink: var(--ink) }
.large .portraits { columns: 1 }
.large .stretches > div { flex-basis: 9em }

.large :is(.group, .notice, h3, .stretches dt, .start, .stop .unit, .portrait dd, figcaption, small, footer, .next-stops) {
  font-size: 1em;
}

@media print {
  .sheet { display: block; background: none; font-size: 10.5pt; line-height: 1.28 }
  .sheet.large { font-size: 16pt }
  .sheet + .sheet { break-before: page }
  footer { padding-top: 0.4em }
}

@media screen {
  .sheet.large { font-size: 1.35rem }
  .sheet + .sheet { margin-top: 1.5rem }
  .unmasked b { animation: unmask 2s ease-out }

  .sheet {
    font-size: clamp(0.85rem, 2.25cqw, 1rem);
    min-height: min(141cqw, 62rem);
    padding: 7cqw 11cqw;
    box-shadow: 0 1px 2px #0006, 0 14px 40px #0005;
  }
}

@keyframes unmask {
  from { background: var(--gilt); box-shadow: 0 0 0 0.3em var(--gilt) }
}
