@media screen {
  .app { display: flex; flex-direction: column; height: 100dvh; min-height: 34rem }
  main { flex: 1; min-height: 0 }
  .paper { display: none }
}

/* The editor is full of spoilers, so all that's printed is the copy of the handout in .paper. */
@media print {
  .app > :global(:not(.paper)) { display: none !important }
}
