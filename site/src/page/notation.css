.opener {
  margin-inline-start: auto;
}

header {
  display: flex;
  align-items: center;
  justify-content: space-between;
}

section {
  display: grid;
  gap: 6px;
  margin-bottom: 8px;
}

h2,
p {
  margin: 0;
}

p {
  color: var(--muted-foreground);
}
