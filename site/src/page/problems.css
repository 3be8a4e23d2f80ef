.problems {
  flex: none;
  max-height: 35%;
  overflow-y: auto;
  border-top: 1px solid var(--border);
  outline: 0;
}

ul {
  margin: 0;
  padding: 0;
  list-style: none;
}

li,
.all-clear {
  display: flex;
  gap: 8px;
  margin: 0;
  padding: 8px 12px;
}

li {
  background: var(--destructive-soft);
  overflow-wrap: anywhere;
}

li + li {
  border-top: 1px solid var(--background);
}

.all-clear {
  color: var(--success);
}

li > :global(svg),
.all-clear > :global(svg) {
  flex: none;
  margin-top: 3px;
}

li > :global(svg) {
  color: var(--destructive);
}
