.pickers,
.picker {
  display: flex;
  flex-wrap: wrap;
  align-items: center;
  gap: 6px;
}

.pickers {
  column-gap: 24px;
  max-height: 7.5rem;
  overflow-y: auto;
  padding: 10px 16px 2px;
}

.field-name {
  margin-inline-end: 2px;
  color: var(--muted-foreground);
}

.value {
  font-family: var(--mono);
  font-weight: 700;
}

.flag {
  display: flex;
}

/* The chosen value has the color of a type field in the drawing. */
button[aria-pressed="true"] {
  border-color: light-dark(#b98a12, #d9b24c);
  background: light-dark(#fdeab5, #4b3d14);
  color: var(--foreground);
}
