@import "stet/look";

@palette { color: #9b2335; gray: warm }

/* Each view's own styles are in the sheet beside it, in src/views. */
:root {
  --font-book: "Iowan Old Style", "Palatino Linotype", Palatino, Georgia, "Liberation Serif", serif;
  --font-heading: var(--font-book);
  --radius: 6px;

  --cloth: #1f362e;
  --baize: #2f4d41;
  --gilt: #e2c78c;
  --cream: #fbf4e2;
  --ink: #2b231b;
  --faded-ink: #6b5d4b;
  --rule: #d8c9a6;
  --ribbon: #a8202f;
}

.character { --kind: light-dark(#2f6f8f, #84bfdc) }
.quotation { --kind: light-dark(#8d620c, #dfb65e) }
.question { --kind: light-dark(#3d7247, #90c99a) }

hgroup h2 { font: 1.35rem var(--font-book) }

@page { margin: 20mm 24mm }
