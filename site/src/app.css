@media screen {
  .app { display: flex; flex-direction: column; height: 100dvh; min-height: 34rem }
  .print-copy { display: none }
}

/* The editor is full of spoilers, so all that's printed is a copy of the preview. */
@media print {
  .app > :global(:not(.print-copy)) { display: none !important }
}
