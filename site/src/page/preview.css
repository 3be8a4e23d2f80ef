.preview {
  display: flex;
  flex-direction: column;
  height: 100%;
  min-height: 0;
  background: var(--secondary);
}

.toolbar {
  display: flex;
  flex-wrap: wrap;
  align-items: center;
  justify-content: space-between;
  gap: 4px 20px;
  padding: 6px 16px;
  border-bottom: 1px solid var(--border);
  background: var(--background);
}

.format {
  display: flex;
  flex-wrap: wrap;
  align-items: center;
  gap: 4px 14px;
}

.format label {
  display: flex;
  align-items: center;
  gap: 6px;
  color: var(--muted-foreground);
  font-weight: normal;
}

.format select {
  width: auto;
  color: var(--foreground);
}

.desk {
  flex: 1;
  min-height: 0;
  overflow: auto;
  padding: 16px;
}
