@media screen {
  .app { display: flex; flex-direction: column; height: 100dvh; min-height: 34rem }
  .paper { display: none }
}

/* The editor is full of spoilers, so all that's printed is the copy of the preview in .paper. */
@media print {
  .app > :global(:not(.paper)) { display: none !important }
}
