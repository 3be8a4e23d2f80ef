.preview {
  display: flex;
  flex-direction: column;
  height: 100%;
  min-height: 0;
  background: var(--secondary);
}

.toolbar {
  display: flex;
  flex-wrap: wrap;
  align-items: center;
  justify-content: space-between;
  gap: 4px 20px;
  min-height: var(--bar-height);
  padding: 4px 16px;
  border-bottom: 1px solid var(--border);
  background: var(--background);
}

.format {
  display: flex;
  flex-wrap: wrap;
  align-items: center;
  gap: 4px 14px;
}

.format label {
  display: flex;
  align-items: center;
  gap: 6px;
  color: var(--muted-foreground);
  font-weight: normal;
}

.format select {
  width: auto;
  color: var(--foreground);
}

.desk {
  flex: 1;
  min-height: 0;
  overflow: auto;
  padding: 12px 16px;
}

.toolbar :global([role="tablist"]) {
  border: 0;
  box-shadow: none;
}

.typed {
  width: fit-content;
  margin: 0 auto;
  padding: 20px 24px;
  border: 0;
  border-radius: 4px;
  background: var(--card);
  box-shadow: var(--paper-shadow);
  font: 13px/1.25 var(--mono);
  font-variant-ligatures: none;
}

@media (max-width: 520px) {
  .toolbar,
  .format {
    column-gap: 10px;
  }

  .toolbar {
    padding: 2px 10px 4px;
  }

  .desk {
    padding: 8px 10px;
  }
}
