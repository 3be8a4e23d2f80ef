.sheet {
  max-width: 60rem;
  margin-inline: auto;
  padding: 4px 12px 12px;
  border-radius: 4px;
  background: var(--background);
  box-shadow: var(--paper-shadow);
}

.sheet :global(:is(tr, td)) {
  height: auto;
}

.sheet :global(td) {
  padding-block: 4px;
  white-space: normal;
  overflow-wrap: anywhere;
}

.code,
.anchor {
  font-family: var(--mono);
  font-size: 12px;
}

.anchor,
.remark {
  margin: 8px 0 0;
}
