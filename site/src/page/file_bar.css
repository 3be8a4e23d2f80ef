.file-bar {
  display: flex;
  flex: none;
  align-items: center;
  gap: 2px;
  min-height: var(--bar-height);
  padding: 0 8px;
  overflow-x: auto;
  border-bottom: 1px solid var(--border);
}
