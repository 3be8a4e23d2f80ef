@import "stet/look";

@palette { color: #1f5fc4; gray: cool }

:root {
  --font-size: 14px;
  --radius: 6px;
  --bar-height: 48px;
  --code-type: var(--foreground);
  --mono: Menlo, Consolas, "DejaVu Sans Mono", "Liberation Mono", monospace;
  --paper-shadow: 0 0 0 1px rgb(20 30 50 / 8%), 0 2px 10px rgb(20 30 50 / 10%);
}

.app {
  display: grid;
  grid-template: auto minmax(0, 1fr) / minmax(0, 1fr);
  height: 100dvh;
}

.app > main {
  min-height: 0;
}

/* On a narrow screen the figure is above the text, and each scrolls by itself. */
.app.stacked > main {
  display: grid;
  grid-template: minmax(0, 3fr) minmax(0, 2fr) / minmax(0, 1fr);
}

.top-bar {
  display: flex;
  align-items: center;
  gap: 10px;
  padding: 8px 16px;
  border-bottom: 1px solid var(--border);
}

.top-bar h1 {
  margin: 0 auto 0 0;
  font-size: 1.05rem;
  white-space: nowrap;
}

/* Toasts come up above the readout, and not over it. */
.toasts {
  --toasts-inset: auto 1rem 9rem auto;
}
