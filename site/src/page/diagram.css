/* The sheet is white in dark mode too, since that's how the figure will look in a document. */
.diagram {
  display: block;
  width: 100%;
  min-width: calc(var(--natural-width) * 0.8);
  max-width: var(--natural-width);
  margin-inline: auto;
  border-radius: 4px;
  background: white;
  box-shadow: var(--paper-shadow);
  font-variant-ligatures: none;
  user-select: none;
}

.diagram:focus:not(:focus-visible) {
  outline: 0;
}

@media (min-height: 900px) {
  .diagram {
    max-width: calc(var(--natural-width) * 1.25);
  }
}

.box,
.key-line {
  cursor: pointer;
}

.frame,
.highlight {
  pointer-events: none;
}

.glow {
  fill: rgb(31 95 196 / 12%);
}

.ring {
  fill: none;
  stroke: #1f5fc4;
  stroke-width: 2.6;
  scroll-margin: 16px;
}
