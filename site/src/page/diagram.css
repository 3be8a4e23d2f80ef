/* The sheet is white in dark mode too, since that's how the figure will look in a document. */
.diagram {
  display: block;
  width: 100%;
  margin-inline: auto;
  border-radius: 4px;
  background: white;
  box-shadow: var(--paper-shadow);
  font-variant-ligatures: none;
  user-select: none;
}
