.editor {
  --line-height: 20px;
  --code-type: var(--foreground);
  display: flex;
  flex-direction: column;
  height: 100%;
  min-height: 0;
}

.scroller {
  flex: 1;
  min-height: 0;
  overflow-y: auto;
  container-type: size;
}

.scroller :global(.viewer-frame) {
  --code-min-height: 100cqh;
  border: 0;
  border-radius: 0;
  outline: 0;
  box-shadow: none;
}
