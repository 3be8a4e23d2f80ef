/* Its height is fixed, so that pointing at a box never moves the figure. */
.readout {
  flex: none;
  height: 126px;
  overflow-y: auto;
  padding: 6px 16px;
  border-top: 1px solid var(--border);
  background: var(--background);
}

/* After a length that varies, octets take a line above the one for the letter. */
.readout.with-octets {
  height: 142px;
}

.hint {
  display: flex;
  align-items: center;
  justify-content: center;
  gap: 8px;
  height: 100%;
  margin: 0;
  color: var(--muted-foreground);
}

header {
  display: flex;
  align-items: center;
  gap: 10px;
  min-height: 28px;
}

h2 {
  margin: 0;
  font-size: 1.1rem;
  overflow-wrap: anywhere;
}

.note {
  flex: 1;
  margin: 0;
  color: var(--muted-foreground);
}

dl {
  display: flex;
  flex-wrap: wrap;
  gap: 4px 28px;
  margin: 2px 0 0;
}

dl > div {
  display: block;
}

.offset {
  flex: 0 1 11rem;
}

.width {
  min-width: 5rem;
}

dt,
small {
  color: var(--muted-foreground);
  font-size: 12px;
  line-height: 16px;
}

dd {
  margin: 0;
  line-height: 19px;
}

b {
  font-family: var(--mono);
}

.offset small {
  display: block;
}

.bounds {
  display: flex;
  flex-wrap: wrap;
  column-gap: 14px;
  margin: 0;
}

.bounds .danger {
  color: var(--destructive);
}

.mask {
  display: flex;
  flex-wrap: wrap;
  align-items: center;
  column-gap: 10px;
}

.mask svg {
  width: 160px;
  height: 11px;
  fill: var(--accent);
}

.set {
  fill: var(--primary);
}

@media (max-width: 520px) {
  .readout {
    padding-inline: 10px;
  }

  dl {
    column-gap: 14px;
  }

  .offset {
    flex-basis: 6.5rem;
  }

  .width {
    min-width: 0;
  }

  .mask {
    display: grid;
  }

  .mask svg {
    display: none;
  }
}
