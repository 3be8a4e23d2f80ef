.editor {
  --first-line: 8px;
  --line-height: 20px;
  display: flex;
  flex-direction: column;
  height: 100%;
  min-height: 0;
}

.scroller {
  position: relative;
  flex: 1;
  min-height: 0;
  overflow-y: auto;
  container-type: size;
}

.scroller :global(.viewer-frame) {
  --code-min-height: 100cqh;
  border: 0;
  border-radius: 0;
}

/* The caret and the band show where the focus is, and a ring would only be cut off by scrolling. */
.scroller :global(:is(.viewer-frame, .code-field, textarea)) {
  outline: 0;
  box-shadow: none;
}

/* The field's own text is clear, and has to stay so for the colored copy to show through. */
.scroller :global(textarea::selection) {
  background: color-mix(in srgb, var(--primary) 25%, transparent);
  color: transparent;
}

/* The band for the current line is placed by these measures, so the text is held to them. */
.scroller :global(.code-field) {
  font-size: 13px;
  line-height: var(--line-height);
}

#current-line {
  position: absolute;
  inset-inline: 0;
  height: var(--line-height);
  border-inline-start: 3px solid var(--primary);
  background: color-mix(in srgb, var(--primary) 14%, transparent);
  pointer-events: none;
  scroll-margin-block: 40px;
}
