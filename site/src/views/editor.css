.editor { display: flex; flex-direction: column; height: 100% }

.panel {
  position: relative;
  flex: 1;
  min-height: 0;
  margin: 0;
  padding: 1rem 1.25rem;
  overflow-y: auto;
}

.sections { flex: none; margin: 0; padding-inline: 1.25rem }
