.fixes {
  --gap: 6px;
  margin-top: 6px;
}

.fixes button {
  background: var(--card);
  box-shadow: 0 0 0 1px var(--border);
}
