.fore-edge { min-width: 0; background: var(--cloth); color: var(--cream) }

.scroller {
  padding: 0.25rem 2rem 1.5rem 1.25rem;
  overflow: auto hidden;
  scrollbar-color: #fff5 transparent;
  scrollbar-width: thin;
}

#book {
  position: relative;
  display: grid;
  grid-template: 3.4rem 3.1rem / repeat(var(--chapters), minmax(0, 1fr));
  min-width: calc(var(--chapters) * 2.25rem);
  user-select: none;
}

.band {
  display: block;
  grid-row: 1;
  width: auto;
  min-width: 0;
  margin-inline: 1px;
  padding: 0;
  border-radius: 6px 6px 0 0;
  background: #ffffff0d;
  color: #d3dcd3;
  line-height: 1.2;
  text-align: center;
}

.band:hover { background: #ffffff22 }
.band[aria-pressed="true"] { background: var(--gilt); color: var(--ink) }

.band :is(span, small) {
  display: block;
  overflow: hidden;
  text-overflow: ellipsis;
  white-space: nowrap;
}

.band b {
  display: flex;
  justify-content: center;
  gap: 0.25em;
  font: 700 0.98rem / 1.2 var(--font-book);
}

.band small { color: inherit; font-size: 0.72rem }
.band .amount { font-size: 0.78rem; font-weight: 600 }

.leaf {
  display: flex;
  flex-direction: column;
  grid-row: 2;
  align-items: center;
  justify-content: start;
  gap: 0.15rem;
  min-width: 0;
  padding: 0.35rem 0 0;
  border-right: 1px solid #0003;
  border-radius: 0;
  background: repeating-linear-gradient(90deg, #0000 0 3px, #5a401409 3px 4px) #e6d9b9;
  box-shadow: 0 4px 0 #5d3a22;
  color: var(--ink);
  font: 1rem / 1.2 var(--font-book);
  transition: background-color 0.15s;
}

.leaf.current { background-color: #fffaec; font-weight: 700 }
.leaf.unread { background-color: #aab0a0 }
.pins { display: flex; flex-wrap: wrap; justify-content: center; gap: 2px; max-width: 26px }

/* Each kind has a shape as well as a color. */
.pin { display: inline-block; width: 7px; height: 7px; background: var(--kind) }
.pin.character { border-radius: 50% }
.pin.quotation { clip-path: polygon(50% 0, 100% 100%, 0 100%) }

.ribbon {
  position: absolute;
  z-index: 1;
  top: 2.95rem;
  left: calc(100% * var(--bookmark) / var(--chapters));
  padding-inline: 0.45rem;
  outline: 0;
  cursor: grab;
  filter: drop-shadow(0 2px 2px #0007);
  scroll-margin-inline: 3rem;
  touch-action: none;
  translate: -50%;
  transition: left 0.12s ease-out;
}

.ribbon span {
  display: grid;
  place-items: end center;
  width: 1.05rem;
  height: 4.5rem;
  padding-bottom: 0.55rem;
  background: linear-gradient(90deg, #0003, #fff2 35%, #0000 60%, #0003) #87504f;
  clip-path: polygon(0 0, 100% 0, 100% 100%, 50% calc(100% - 0.5rem), 0 100%);
  color: #fff;
  font: 700 0.8rem var(--font-book);
  transition: height 0.15s, background-color 0.15s;
}

.ribbon:is(.chosen, :hover) span { height: 5rem; background-color: #c4202f }
.ribbon.lifted { cursor: grabbing }
.ribbon[aria-readonly="true"] { cursor: default }
.ribbon.held span { border-inline: 2px solid var(--gilt) }
.ribbon:focus-visible { filter: drop-shadow(0 0 1px #fff) drop-shadow(0 0 2px #fff) }

.clasp {
  position: absolute;
  top: 0.9rem;
  left: 50%;
  display: grid;
  place-items: center;
  width: 1.35rem;
  height: 1.35rem;
  border-radius: 50%;
  background: var(--gilt);
  color: var(--ink);
  font-size: 0.75rem;
  translate: -50%;
}

footer {
  display: flex;
  flex-wrap: wrap;
  align-items: center;
  gap: 0.3rem 1.5rem;
  padding: 0 2rem 0.55rem 1.25rem;
}

.news { flex: 1 1 22rem }
footer p { margin: 0; color: #d3dcd3; font-size: 0.8rem }
.legend { flex: none; color-scheme: dark }
.legend .pin { margin-inline: 1rem 0.35rem }
